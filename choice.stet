// Chooses the trial that's expected to say the most, per minute, about where the fault began.

import ./belief { Start }

pub data Suggestion {
  build: Size,
  // What the trial is expected to reveal about the start. One bit would halve the suspects.
  bits: F64,
  // The time to fetch the build and run it once.
  minutes: F64,
}

fn Suggestion.bits_per_minute(self) -> F64 { @bits / @minutes }

// Returns, for each build, the mutual information between the start and one run of that build. That
// is how unsure its outcome is now, less how unsure it would still be if the start were known.
//
// What a run says about the rate counts only as far as it bears on the start. Otherwise the search
// would keep running a build that it already has, just to measure the rate.
pub fn expected_bits(starts: [Start]) -> List<F64> {
  proved require starts.size >= 1

  claim result.size == starts.size - 1

  // A build can only crash under the starts at or before it, so both sums run along with the
  // builds.
  var crash_chance = 0.0, noise = 0.0, bits = List<F64>()
  for start in starts[..starts.size - 1] {
    crash_chance += start.chance * start.crash_rate
    noise += start.chance * entropy(start.crash_rate)
    bits.push(max(entropy(crash_chance) - noise, 0.0))  // Rounding can take it just below 0.
  }

  bits
}

// The bits in a run that crashes with this chance, which is always below 1.
fn entropy(chance: F64) -> F64 {
  if chance == 0.0 { return 0.0 }
  -(chance * chance.ln() + (1.0 - chance) * (-chance).log1p()) / 2.0.ln()
}

// Returns the best trial of a usable build, and the oldest build's if several tie.
pub fn best_trial(
  bits: [F64],
  usable: [Bool],
  fetch_minutes: [F64],
  run_minutes: F64,
) -> Suggestion? {
  proved require bits.size == usable.size, fetch_minutes.size == usable.size

  claim (result is none) == every build in 0..usable.size { not usable[build] }
  claim if result is some(best) {
    is_best(best, bits, usable, fetch_minutes, run_minutes, usable.size)
  }

  var best: Suggestion? = none
  for build in 0..usable.size {
    invariant (best is none) == every older in 0..build { not usable[older] }
    invariant if best is some(leader) {
      is_best(leader, bits, usable, fetch_minutes, run_minutes, build)
    }

    if not usable[build] { continue }
    trial = Suggestion { build, bits: bits[build], minutes: fetch_minutes[build] + run_minutes }
    if best is not some(leader) or trial.bits_per_minute() > leader.bits_per_minute() {
      best = trial
    }
  }

  best
}

// The suggestion is of a usable build, and none of the first `count` builds beats it.
spec fn is_best(
  best: Suggestion,
  bits: [F64],
  usable: [Bool],
  fetch_minutes: [F64],
  run_minutes: F64,
  count: Int,
) -> Bool {
  best.build < count <= usable.size
    and bits.size == usable.size
    and fetch_minutes.size == usable.size
    and usable[best.build]
    and identical(best.bits, bits[best.build])
    and identical(best.minutes, fetch_minutes[best.build] + run_minutes)
    and every other in 0..count {
      not (usable[other]
        and bits[other] / (fetch_minutes[other] + run_minutes) > best.bits / best.minutes)
    }
}
