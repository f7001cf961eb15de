// What has to be true of a reduced response. reduce.stet proves it of a reduction, and
// reduce_command.stet of each file that's saved.

import ./arrivals
import ./bands
import ./packing { Reduced }
import ./player
import ./reduce { Settings }
import ./taps { Taps }
import ./traffic_level
import ./verdict { Measures, Tolerance }
import ./wav { Sound }

pub spec fn are_kept(reduced: Reduced, original: Sound, settings: Settings) -> Bool {
  opaque
  is_within_budget(reduced.taps, settings.budget)
    and reduced.taps.rate == original.rate
    and arrivals.is_first_arrival(original.samples, F64(settings.onset_db), reduced.taps.first_at)
    and not original.encoding.could_be_dither(original.samples[reduced.taps.first_at])
    and starts_as_original(
      player.click_response(reduced.taps),
      original.samples,
      reduced.taps.first_at,
    )
    and is_truly_judged(reduced, original, settings.tolerance)
}

pub spec fn is_within_budget(taps: Taps, budget: Int) -> Bool {
  taps.arrivals.size + taps.tail.sum(group => group.taps.size) <= budget
}

// Nothing sounds before that sample, and it then does, within 0.01% of the original's height.
spec fn starts_as_original(played: [F32], original: [F32], at: Int) -> Bool {
  0 <= at < min(played.size, original.size)
    and (every i in 0..at { played[i] == 0.0 })
    and (F64(played[at]) / F64(original[at]) - 1.0).abs() <= 0.0001
}

// The verdict compares the original, as it is, with a click that's played through these very taps.
spec fn is_truly_judged(reduced: Reduced, original: Sound, tolerance: Tolerance) -> Bool {
  click = player.click_response(reduced.taps)
  whole = Measures {
    energies: bands.energies(original.samples, original.rate),
    level: traffic_level.level_of_samples(original.samples, original.rate),
  }

  played = Measures {
    energies: bands.energies(click, original.rate),
    level: traffic_level.level_by_click(reduced.taps, click),
  }

  reduced.verdict == verdict.judge(whole, played, tolerance)
}
