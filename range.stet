// Turns the chances into the range of builds that's reported.

import ./belief { Start, highest_rate, last_start }
import ./range_ends { Ends, is_vouched_for }
import ./trials { Runs, Trial }

// The fault began after `last_good`, and no later than `first_bad`.
pub data Report {
  // A build that ran clean, and probably doesn't have the fault. If it's none, the fault may be
  // older than every build.
  last_good: Size?,
  // A build that crashed, and probably has the fault. Without strays, it's the oldest that crashed.
  // If it's none, it may be that no build has the fault.
  first_bad: Size?,
  // The chance that the range is right.
  confidence: F64,
  // Roughly what share of runs the fault crashes, not counting strays, if there's a `first_bad`.
  crash_rate: F64?,
  // True if no usable build is left between the two ends, so that the range can't be narrowed.
  is_settled: Bool,
  // How many crashes are put down as strays, which are those of `last_good` and older builds.
  strays: Size,
}

pub spec fn Report.includes(self, start: Int) -> Bool {
  (@last_good else -1) < start and start <= (@first_bad else start)
}

// The starts from `first` to `last`, and the chance that the fault began at one of them.
//
// Only a run of a build can tell a start at that build from the one just after it. So a range ends
// only at builds that have run, whatever the dates or the chances suggest.
pub data Range { first: Size, last: Size, confidence: F64 }

pub spec fn Report.range(self, build_count: Size) -> Range {
  first = if @last_good is some(good) and good < build_count { good + 1 } else { 0 }
  Range { first, last: @first_bad else build_count, confidence: @confidence }
}

pub fn report_on(range: Range, starts: [Start], usable: [Bool], trials: [Trial]) -> Report {
  proved require range.first <= range.last <= usable.size

  claim (result.last_good else -1) + 1 == range.first
  claim result.first_bad == if range.last < usable.size { range.last } else { none }
  claim identical(result.confidence, range.confidence)
  claim (result.crash_rate is none) == (result.first_bad is none)
  claim if result.crash_rate is some(rate) { not rate > 0.95 }
  claim result.is_settled == every build in range.first..range.last { not usable[build] }

  has_first_bad = range.last < usable.size
  Report {
    last_good: if range.first > 0 { range.first - 1 } else { none },
    first_bad: if has_first_bad { range.last } else { none },
    confidence: range.confidence,
    crash_rate: if has_first_bad { mean_crash_rate(starts) } else { none },
    is_settled: not usable[range.first..range.last].has(true),
    strays: trials.count(trial => trial.outcome == :crash and trial.build < range.first),
  }
}

// Rounding can take the sum just above every rate that's in it.
fn mean_crash_rate(starts: [Start]) -> F64 {
  min(starts.sum(start => start.chance * start.crash_rate), highest_rate)
}

// Returns the narrowest range that has the wanted confidence, if every crash is the fault's.
pub fn range_to_first_crash(chances: [F64], runs: [Runs], wanted: F64) -> Range {
  proved require chances.size == runs.size + 1, wanted <= 1.0

  claim result.first <= result.last and result.last == last_start(runs)
  claim result.first == 0 or is_vouched_for(runs, result.first - 1)
  claim result.confidence >= wanted
  claim result.is_narrowest(chances, runs, wanted)

  ends = Ends(runs, none)
  last = ends.last_possible

  var first: Size = 0, confidence = 1.0, left_out = 0.0
  for at in 0..last {
    invariant identical(left_out, chance_before(chances, at))
    invariant every newer in first..at { not is_good(chances, runs, wanted, newer) }

    left_out += chances[at]
    if ends.allow(at + 1, last) and 1.0 - left_out >= wanted {
      (first, confidence) = (at + 1, 1.0 - left_out)
    }
  }

  Range { first, last, confidence }
}

// The confidence is what the range doesn't leave out, and a narrower range wouldn't have enough.
pub spec fn Range.is_narrowest(self, chances: [F64], runs: [Runs], wanted: F64) -> Bool {
  @confidence == 1.0 - chance_before(chances, @first)
    and every newer in @first..last_start(runs) { not is_good(chances, runs, wanted, newer) }
}

spec fn is_good(chances: [F64], runs: [Runs], wanted: F64, build: Int) -> Bool {
  is_vouched_for(runs, build) and 1.0 - chance_before(chances, build + 1) >= wanted
}

pub spec fn chance_before(chances: [F64], start: Int) -> F64 {
  if not 1 <= start <= chances.size { return 0.0 }
  chance_before(chances, start - 1) + chances[start - 1]
}
