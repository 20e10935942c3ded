// Finds the range when any crash may be a stray, so that both of its ends are uncertain.

import ./belief { StrayRarity }
import ./range { Range, chance_before }
import ./range_ends { Ends, is_backed_up }
import ./trials { Runs }

// Returns the range with the fewest starts that has the wanted confidence, and runs to back it up.
pub fn range_among_strays(
  chances: [F64],
  runs: [Runs],
  stray_rarity: StrayRarity,
  wanted: F64,
) -> Range {
  proved require chances.size == runs.size + 1, wanted <= 1.0
  proved require every chance in chances { chance > 0.0 }

  claim is_best_range(result, chances, runs, wanted)

  ends = Ends(runs, stray_rarity)
  tails = Tails { before: chances_before(chances), after: chances_after(chances) }

  // The older ranges come first, and so keep a tie.
  var best = Range { first: 0, last: runs.size, confidence: 1.0 }
  for last in 0..chances.size {
    invariant qualifies(best.first, best.last, chances, runs, wanted)
    invariant best.confidence == chance_within(chances, best.first, best.last)
    invariant best.last < last or (best.first == 0 and best.last == runs.size)
    invariant is_unbeaten(best, last, chances, runs, wanted)

    range = narrowest_ending_at(last, ends, tails, wanted) else continue
    saved_starts = (best.last - best.first) - (range.last - range.first)
    if saved_starts > 0 or (saved_starts == 0 and range.confidence > best.confidence) {
      best = range
    }
  }

  best
}

// The total chance of the starts that are older than each start, and of those that are newer, so
// that no range has to be added up by itself.
data Tails { before: List<F64>, after: List<F64> }

spec fn Tails.is_for(self, start_count: Int) -> Bool {
  @before.size == start_count
    and @after.size == start_count
    and is_rising(@before)
    and every after in @after { after >= 0.0 }
}

spec fn is_rising(totals: [F64]) -> Bool {
  every later in 0..totals.size {
    every earlier in 0..=later { 0.0 <= totals[earlier] <= totals[later] }
  }
}

// Returns the narrowest range that ends at `last` and qualifies, if there is one.
fn narrowest_ending_at(last: Size, ends: Ends, tails: Tails, wanted: F64) -> Range? {
  proved require ends.stray_rarity is not none
  proved require last <= ends.runs.size, tails.is_for(ends.runs.size + 1)

  claim if result is some(range) {
    range.last == last
      and is_backed_up(range.first, last, ends.runs)
      and range.confidence == confidence(tails.before[range.first], tails.after[last])
      and range.confidence >= wanted
  }

  claim every first in (result?.first else -1) + 1..=last {
    not (is_backed_up(first, last, ends.runs)
      and confidence(tails.before[first], tails.after[last]) >= wanted)
  }

  // Most starts can end no range, and need no search.
  if not ends.allow(0, last) { return none }

  // The range has to begin below this limit, to hold enough of the chances.
  after = tails.after[last]
  limit = tails.before[..=last].partition_point(before => confidence(before, after) >= wanted)
  prove every first in 0..=last {
    (first < limit) == (confidence(tails.before[first], after) >= wanted)
  }

  if limit == 0 { return none }
  first = try ends.newest_first(last, limit - 1)
  Range { first, last, confidence: confidence(tails.before[first], after) }
}

// Going by what's left out gives the whole range exactly 1, and keeps the digits of a high one.
fn confidence(before: F64, after: F64) -> F64 { 1.0 - (before + after) }

fn chances_before(chances: [F64]) -> List<F64> {
  proved require chances.size >= 1, every chance in chances { chance > 0.0 }

  claim result.size == chances.size and is_rising(result)
  claim every start, total in result { identical(total, chance_before(chances, start)) }

  var totals = List.filled(chances.size, 0.0)
  for start in 1..chances.size {
    invariant is_rising(totals[..start])

    totals[start] = totals[start - 1] + chances[start - 1]
  }

  totals
}

fn chances_after(chances: [F64]) -> List<F64> {
  proved require chances.size >= 1, every chance in chances { chance > 0.0 }

  claim result.size == chances.size
  claim every start, total in result {
    total >= 0.0 and identical(total, chance_after(chances, start))
  }

  var totals = List.filled(chances.size, 0.0)
  for start in reverse 1..chances.size {
    invariant every done in start - 1..chances.size {
      totals[done] >= 0.0 and identical(totals[done], chance_after(chances, done))
    }

    totals[start - 1] = totals[start] + chances[start]
  }

  totals
}

// The range qualifies, and has the confidence of its starts. No other that qualifies beats it.
pub spec fn is_best_range(range: Range, chances: [F64], runs: [Runs], wanted: F64) -> Bool {
  qualifies(range.first, range.last, chances, runs, wanted)
    and range.confidence == chance_within(chances, range.first, range.last)
    and is_unbeaten(range, chances.size, chances, runs, wanted)
}

// No range that qualifies, and that ends before the start `limit`, beats this one.
spec fn is_unbeaten(range: Range, limit: Int, chances: [F64], runs: [Runs], wanted: F64) -> Bool {
  every last in 0..limit {
    every first in 0..=last {
      not (qualifies(first, last, chances, runs, wanted) and beats(first, last, chances, range))
    }
  }
}

spec fn qualifies(first: Int, last: Int, chances: [F64], runs: [Runs], wanted: F64) -> Bool {
  is_backed_up(first, last, runs) and chance_within(chances, first, last) >= wanted
}

// Fewer starts win, then the greater confidence, and then the older range.
spec fn beats(first: Int, last: Int, chances: [F64], other: Range) -> Bool {
  chance = chance_within(chances, first, last)
  last - first < other.last - other.first
    or (last - first == other.last - other.first
      and (chance > other.confidence or (chance == other.confidence and first < other.first)))
}

spec fn chance_within(chances: [F64], first: Int, last: Int) -> F64 {
  1.0 - (chance_before(chances, first) + chance_after(chances, last))
}

spec fn chance_after(chances: [F64], start: Int) -> F64 {
  if not 0 <= start < chances.size - 1 { return 0.0 }
  chance_after(chances, start + 1) + chances[start + 1]
}
