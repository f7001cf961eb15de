// Ranks designs on the houses where they all have a figure. It goes by those figures as printed.

import ./decibels { Decibels }
import ./houses { Figure, House }

pub type Goal = Decibels where 0 <= it <= 40, "has to be from 0 to 40 dB"

pub data Standing {
  design: Size,
  mean: Decibels,
  margin: Decibels,
  least: Decibels,
  least_at: Text,
  goals_met: Size,
}

// Even taps that match their responses in every band get this margin.
const least_margin: Decibels = 0.1

pub fn rank(street: [House], design_count: Size, goal: Goal) -> List<Standing> {
  // If any house is ranked, so is every design, and all of them on just those houses.
  spec kept = street.filter(house => house.is_ranked())
  claim result.size == if kept.size == 0 { 0 } else { design_count }
  claim every design in 0..result.size {
    any one in result { one.design == design }
  }

  claim every one in result {
    one == standing_of(one.design, kept, goal) and one.is_from(kept)
  }

  // No design comes after a worse one.
  claim every place in 1..result.size { result[place - 1].mean >= result[place].mean }

  ranked = street.filter(house => house.is_ranked())
  if ranked.is_empty() { return [] }
  standings = List.filled_by(design_count, design => standing_of(design, ranked, goal))
  standings.sorted_by(standing => -standing.mean)
}

// A lead that isn't too close to call holds even if every figure is as wrong as it could be.
pub proof fn clear_leads_are_real(better: Standing, worse: Standing, ranked: [House]) {
  require better.is_from(ranked), worse.is_from(ranked)

  claim if better.mean >= worse.mean and not better.is_close_to(worse) {
    worst_total(better.design, ranked) > best_total(worse.design, ranked)
  }
}

// Its mean and its margin are from its design's figures at these houses.
spec fn Standing.is_from(self, ranked: [House]) -> Bool {
  (every house in ranked { @design < house.entries.size })
    and 2 * (@mean.units * ranked.size - reductions(@design, ranked)).abs() <= ranked.size
    and 0 <= (@margin.units - 10) * ranked.size - deviations(@design, ranked) < ranked.size
}

// A level can be off by its file's largest deviation. This many hundredths more allow for rounding,
// and for how a level is worked out. A baseline's error is the same for every design.
const slack = 9

// The least and the most that a design's reductions could really add up to, in hundredths.
spec fn worst_total(design: Size, ranked: [House]) -> Int {
  reductions(design, ranked) - deviations(design, ranked) - slack * ranked.size
}

spec fn best_total(design: Size, ranked: [House]) -> Int {
  reductions(design, ranked) + deviations(design, ranked) + slack * ranked.size
}

spec fn reductions(design: Size, ranked: [House]) -> Int {
  ranked.sum(house => house.figure(design)?.reduction.units else 0)
}

spec fn deviations(design: Size, ranked: [House]) -> Int {
  ranked.sum(house => house.figure(design)?.deviation.units else 0)
}

fn standing_of(design: Size, ranked: [House], goal: Goal) -> Standing {
  claim result.design == design, result.is_from(ranked)

  // It looks good at no house where it isn't, and isn't blamed for one that's better.
  claim every house in ranked {
    house.figure(design) is some(figure) and result.least <= figure.reduction
  }

  claim any house in ranked {
    house.name == result.least_at and house.figure(design)?.reduction == result.least
  }

  figures = ranked.map(house => house.figure(design) else panic("the house is ranked"))
  worst = figures.find_min_by(figure => figure.reduction) else panic("a house is ranked")
  Standing {
    design,
    mean: mean_of(figures),
    margin: margin_of(figures),
    least: figures[worst].reduction,
    least_at: ranked[worst].name,
    goals_met: figures.count(figure => figure.reduction >= goal),
  }
}

fn mean_of(figures: [Figure]) -> Decibels {
  // It's the nearest hundredth.
  spec total = figures.sum(figure => figure.reduction.units)
  claim 2 * (result.units * figures.size - total).abs() <= figures.size

  figures.sum(figure => figure.reduction).div(figures.size, :half_up)
}

fn margin_of(figures: [Figure]) -> Decibels {
  // Rounding never makes it narrower.
  spec total = figures.sum(figure => figure.deviation.units)
  claim 0 <= (result.units - 10) * figures.size - total < figures.size

  figures.sum(figure => figure.deviation).div(figures.size, :ceiling) + least_margin
}

pub fn Standing.is_close_to(self, other: Standing) -> Bool {
  (@mean - other.mean).abs() <= @margin + other.margin
}

// Returns a line for each design, and then for each close call. `designs` has their names.
pub fn lines(standings: [Standing], designs: [Text]) -> List<Text> {
  var out = standings.map(one => {
    "{designs[one.design]}: mean {one.mean} dB(A), margin {one.margin}, "
      + "least {one.least} at {one.least_at}, goal met at {one.goals_met}"
  })

  for place, better in standings {
    for worse in standings[place + 1..] {
      if better.is_close_to(worse) {
        out.push("too close to call: {designs[better.design]} and {designs[worse.design]}")
      }
    }
  }

  out
}
