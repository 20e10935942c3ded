// Decides which ends the runs back up, for every kind of range.
//
// A range goes from the start `first` to the start `last`. Its last good build is the one just
// before `first`, if there is one, and its first bad build is `last`, if there is one. The chances
// have no say here, since a long gap between dates can make one run look like enough.

import ./belief { StrayRarity, last_possible_start, last_start }
import ./trials { Runs }

pub type Ends {
  pub readonly runs: [Runs],
  pub readonly stray_rarity: StrayRarity?,
  pub readonly last_possible: Size,
  // For each start, the one just past the newest older build that ran clean, or 0 if none did.
  past_clean: List<Size>,
  // The same for a crash. It's only needed with strays, and is empty without them.
  past_crash: List<Size>,
}
  claim @last_possible == last_possible_start(@runs, @stray_rarity)
  claim is_past_newest(@past_clean, @runs.map(build => build.clean > 0))
  claim @stray_rarity is none or is_past_newest(@past_crash, @runs.map(build => build.crashes > 0))

pub fn Ends.new(runs: [Runs], stray_rarity: StrayRarity?) -> Ends {
  claim result.runs == runs and result.stray_rarity == stray_rarity

  Ends {
    runs,
    stray_rarity,
    last_possible: last_possible_start(runs, stray_rarity),
    past_clean: past_newest(runs, build => build.clean > 0),
    past_crash: if stray_rarity is none {
      []
    } else {
      past_newest(runs, build => build.crashes > 0)
    },
  }
}

// This and the next two functions are the rule. A range that ends at `last` begins at 0 or just
// past a build that ran clean, and no later than this limit. It's none if no range can end there.
fn Ends.limit(self, last: Size) -> Size? {
  proved require last <= @runs.size

  by_crashes = try @limit_by_crashes(last)
  min(by_crashes, @limit_by_clean_runs(last))
}

// The last good build needs a second clean run, either its own or that of a build between the ends.
fn Ends.limit_by_clean_runs(self, last: Size) -> Size {
  proved require last <= @runs.size

  past = @past_clean[last]
  if past > 0 and @runs[past - 1].clean == 1 { past - 1 } else { past }
}

// A range can always end at the last possible start, which without strays is the oldest crash. Only
// with strays can it end sooner, and then the first bad build needs a second crash, either its own
// or that of a build between the ends.
fn Ends.limit_by_crashes(self, last: Size) -> Size? {
  proved require last <= @runs.size

  if last == @last_possible { return last }
  if @stray_rarity is none { return none }
  if @runs[last].crashes >= 2 { return last }
  if @runs[last].crashes == 1 and @past_crash[last] > 0 { @past_crash[last] - 1 } else { none }
}

// Returns true if the runs back up both ends of this range. It's inline for speed, since a report
// asks about every start.
pub inline fn Ends.allow(self, first: Size, last: Size) -> Bool {
  proved require first <= last <= @runs.size

  claim result == may_be_ends(first, last, @runs, @stray_rarity)

  @past_clean[first] == first and @limit(last) is some(limit) and first <= limit
}

// Returns the newest start, up to `at_most`, at which a range that ends at `last` can begin.
pub fn Ends.newest_first(self, last: Size, at_most: Size) -> Size? {
  proved require last <= @runs.size

  claim if result is some(first) {
    first <= at_most and may_be_ends(first, last, @runs, @stray_rarity)
  }

  claim every first in (result else -1) + 1..=at_most {
    not may_be_ends(first, last, @runs, @stray_rarity)
  }

  @past_clean[min(try @limit(last), at_most)]
}

// Returns the oldest start, from `at_least` on, at which a range that ends at `last` can begin.
pub fn Ends.oldest_first(self, last: Size, at_least: Size) -> Size? {
  proved require last <= @runs.size

  claim if result is some(first) {
    first >= at_least and may_be_ends(first, last, @runs, @stray_rarity)
  }

  claim every first in at_least..(result else last + 1) {
    not may_be_ends(first, last, @runs, @stray_rarity)
  }

  newest = try @newest_first(last, last)
  if newest < at_least { return none }
  at_least + @past_clean[at_least..newest].partition_point(past => past < at_least)
}

// Returns, for each start, the one just past the newest older build that's marked, or else 0.
fn past_newest(runs: [Runs], is_marked: pure fn(Runs) -> Bool) -> List<Size> {
  claim is_past_newest(result, runs.map(build => is_marked(build)))

  var past: Size = 0
  List.filled_by(runs.size + 1, start => {
    invariant every build in past..start - 1 { not is_marked(runs[build]) }

    if start > 0 and is_marked(runs[start - 1]) { past = start }
    past
  })
}

spec fn is_past_newest(starts: [Size], is_marked: [Bool]) -> Bool {
  starts.size == is_marked.size + 1 and every start, past in starts {
    past <= start
      and (past == 0 or is_marked[past - 1])
      and every build in past..start { not is_marked[build] }
  }
}

// The rest is the rule again, as the claims state it. It's kept apart from the code on purpose, so
// that one slip can't change both.
pub spec fn may_be_ends(first: Int, last: Int, runs: [Runs], stray_rarity: StrayRarity?) -> Bool {
  0 <= first <= last <= runs.size
    and if stray_rarity is not none {
      is_backed_up(first, last, runs)
    } else {
      last == last_start(runs) and (first == 0 or is_vouched_for(runs, first - 1))
    }
}

// Each end is missing, or has a run of its kind, and a second of its own or from between the ends.
pub spec fn is_backed_up(first: Int, last: Int, runs: [Runs]) -> Bool {
  0 <= first <= last <= runs.size
    and (first == 0
      or runs[first - 1].clean >= 2
      or (runs[first - 1].clean == 1 and any build in first..last { runs[build].clean >= 1 }))
    and (last == runs.size
      or runs[last].crashes >= 2
      or (runs[last].crashes == 1 and any build in first..last { runs[build].crashes >= 1 }))
}

// The build ran clean, and has a second clean run to back that up, either its own or that of a
// newer build from before the first crash.
pub spec fn is_vouched_for(runs: [Runs], build: Int) -> Bool {
  0 <= build < runs.size
    and runs[build].clean >= 1
    and (runs[build].clean >= 2
      or any newer in build + 1..last_start(runs) { runs[newer].clean >= 1 })
}
