// Turns the chances into the range of builds that's reported.

import ./belief { Start, chances_of, highest_rate, last_start }
import ./trials { Runs }

// The fault began after `last_good`, and no later than `first_bad`.
pub data Report {
  // A build that ran clean, and probably doesn't have the fault. If it's none, the fault may be
  // older than every build.
  last_good: Size?,
  // The oldest build that has crashed. If it's none, it may be that no build has the fault.
  first_bad: Size?,
  // The chance that the range is right.
  confidence: F64,
  // Roughly what share of a faulty build's runs crash, once there has been a crash.
  crash_rate: F64?,
  // True if no usable build is left between the two ends, so that the range can't be narrowed.
  is_settled: Bool,
}

pub spec fn Report.includes(self, start: Int) -> Bool {
  (@last_good else -1) < start and start <= (@first_bad else start)
}

// Returns the narrowest range that has the wanted confidence.
//
// Only a run of a build can tell a start at that build from the one just after it. So a range ends
// only at builds that have run, whatever the dates or the chances suggest.
pub fn likely_range(starts: [Start], runs: [Runs], usable: [Bool], wanted: F64) -> Report {
  proved require starts.size == runs.size + 1, usable.size == runs.size, wanted <= 1.0

  claim (result.first_bad else runs.size) == last_start(runs)
  claim (result.first_bad is none) == (last_start(runs) == runs.size)
  claim if result.last_good is some(good) { good < last_start(runs) and is_vouched_for(runs, good) }
  claim (result.crash_rate is none) == (result.first_bad is none)
  claim if result.crash_rate is some(rate) { not rate > 0.95 }
  claim result.confidence >= wanted
  claim result.is_narrowest(chances_of(starts), runs, wanted)
  claim result.is_settled
    == every build in (result.last_good else -1) + 1..last_start(runs) { not usable[build] }

  last = last_start(runs)
  (last_good, confidence) = newest_good_build(chances_of(starts), runs, wanted)
  has_crashed = last < runs.size
  first_suspect = if last_good is some(good) { good + 1 } else { 0 }
  Report {
    last_good,
    first_bad: if has_crashed { last } else { none },
    confidence,
    crash_rate: if has_crashed { mean_crash_rate(starts) } else { none },
    is_settled: not usable[first_suspect..last].has(true),
  }
}

// Rounding can take the sum just above every rate that's in it.
fn mean_crash_rate(starts: [Start]) -> F64 {
  min(starts.sum(start => start.chance * start.crash_rate), highest_rate)
}

// Returns the newest build that the range can begin after, and the chance that the fault does.
fn newest_good_build(chances: [F64], runs: [Runs], wanted: F64) -> (Size?, F64) {
  proved require chances.size == runs.size + 1, wanted <= 1.0

  claim if result.0 is some(good) { good < last_start(runs) and is_vouched_for(runs, good) }
  claim result.1 >= wanted
  claim result.1 == 1.0 - chance_before(chances, (result.0 else -1) + 1)
  claim every newer in (result.0 else -1) + 1..last_start(runs) {
    not is_good(chances, runs, wanted, newer)
  }

  last = last_start(runs)
  newest_clean = runs[..last].find_last_where(each_runs => each_runs.clean > 0)

  var last_good: Size? = none, confidence = 1.0, left_out = 0.0
  for at, build in runs[..last] {
    invariant identical(left_out, chance_before(chances, at))

    left_out += chances[at]

    // A long gap between dates can make one clean run look like enough, and it never is.
    can_end_here = build.clean >= 2 or (build.clean == 1 and newest_clean != at)
    if can_end_here and 1.0 - left_out >= wanted { (last_good, confidence) = (at, 1.0 - left_out) }
  }

  (last_good, confidence)
}

// The confidence is what the range doesn't leave out, and a narrower range wouldn't have enough.
pub spec fn Report.is_narrowest(self, chances: [F64], runs: [Runs], wanted: F64) -> Bool {
  first_suspect = (@last_good else -1) + 1
  @confidence == 1.0 - chance_before(chances, first_suspect)
    and every newer in first_suspect..last_start(runs) { not is_good(chances, runs, wanted, newer) }
}

spec fn is_good(chances: [F64], runs: [Runs], wanted: F64, build: Int) -> Bool {
  is_vouched_for(runs, build) and 1.0 - chance_before(chances, build + 1) >= wanted
}

spec fn chance_before(chances: [F64], start: Int) -> F64 {
  if not 1 <= start <= chances.size { return 0.0 }
  chance_before(chances, start - 1) + chances[start - 1]
}

// The build ran clean, and has a second clean run to back that up, either its own or that of a
// newer build from before the first crash.
spec fn is_vouched_for(runs: [Runs], build: Int) -> Bool {
  0 <= build < runs.size
    and runs[build].clean >= 1
    and (runs[build].clean >= 2
      or any newer in build + 1..last_start(runs) { runs[newer].clean >= 1 })
}
