// Ranks designs on the houses where they all have a figure. It goes by those figures as printed.

import ./houses { House }
import ./verdict { Decibels }

pub type Goal = Decibels where 0 <= it <= 40, "has to be from 0 to 40 dB"

pub data Standing {
  design: Size,
  mean: Decibels,
  margin: Decibels,
  least: Decibels,
  least_at: Text,
  goals_met: Size,
}

// Even taps that match their responses in every band get this margin.
const least_margin: Decibels = 0.1

// The best design comes first. It's empty if no house is ranked.
pub fn rank(street: [House], design_count: Size, goal: Goal) -> List<Standing> {
  ranked = street.filter(house => house.is_ranked())
  if ranked.is_empty() { return [] }
  standings = List.filled_by(design_count, design => standing_of(design, ranked, goal))
  standings.sorted_by(standing => -standing.mean)
}

fn standing_of(design: Size, ranked: [House], goal: Goal) -> Standing {
  figures = ranked.map(house => house.figure(design) else panic("the house is ranked"))
  worst = figures.find_min_by(figure => figure.reduction) else panic("a house is ranked")
  Standing {
    design,
    mean: figures.sum(figure => figure.reduction).div(figures.size, :half_up),
    margin: figures.sum(figure => figure.deviation).div(figures.size, :ceiling) + least_margin,
    least: figures[worst].reduction,
    least_at: ranked[worst].name,
    goals_met: figures.count(figure => figure.reduction >= goal),
  }
}

pub fn Standing.is_close_to(self, other: Standing) -> Bool {
  (@mean - other.mean).abs() <= @margin + other.margin
}

// Returns a line for each design, and then for each close call. `designs` has their names.
pub fn lines(standings: [Standing], designs: [Text]) -> List<Text> {
  var out = standings.map(one => {
    "{designs[one.design]}: mean {one.mean} dB(A), margin {one.margin}, "
      + "least {one.least} at {one.least_at}, goal met at {one.goals_met}"
  })

  for place, better in standings {
    for worse in standings[place + 1..] {
      if better.is_close_to(worse) {
        out.push("too close to call: {designs[better.design]} and {designs[worse.design]}")
      }
    }
  }

  out
}
