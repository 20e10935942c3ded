// Finds the likeliest range that has no more than a given number of starts.

import big { Integer }
import ./belief { StrayRarity, last_possible_start }
import ./exact_chances {
  exact_totals, in_units, total_before, total_holds_each_start, total_within, totals_rise, units,
}
import ./problems { Problem }
import ./range { Range }
import ./range_ends { Ends, may_be_ends }
import ./trials { Runs }

// Returns the range with the greatest total chance, of those that are short enough and have runs to
// back up their ends. It fails if there's no such range, or if a single start is likelier than it.
pub fn likeliest_range(
  chances: [F64],
  runs: [Runs],
  stray_rarity: StrayRarity?,
  max_starts: Int,
) -> Range fails Problem {
  proved require chances.size == runs.size + 1, max_starts >= 1
  proved require every start, chance in chances {
    if start <= last_possible_start(runs, stray_rarity) {
      chance > 0.0
    } else {
      identical(chance, 0.0)
    }
  }

  claim succeeds == any_is_likely_enough(chances, runs, stray_rarity, max_starts)
  claim (succeeds or fails :unlikely_range(_)) == any_is_allowed(runs, stray_rarity, max_starts)
  claim if max_starts > runs.size { succeeds }
  claim if succeeds {
    is_likeliest(result, chances, runs, stray_rarity, max_starts)
      and is_as_likely_as_any_start(result.first, result.last, chances)
  }

  // With room for every start that's still possible, no start is likelier than the range.
  proof total_holds_each_start(chances, last_possible_start(runs, stray_rarity))

  Span { first, last, total } =
    likeliest_span(chances, runs, stray_rarity, max_starts) else fail :no_range_so_short(max_starts)
  if has_likelier_start(chances, total) { fail :unlikely_range(max_starts) }
  Range { first, last, confidence: share_within(chances, first, last) }
}

// The starts from `first` to `last`, and the exact total of their chances.
data Span { first: Size, last: Size, total: Integer }

fn likeliest_span(
  chances: [F64],
  runs: [Runs],
  stray_rarity: StrayRarity?,
  max_starts: Int,
) -> Span? {
  proved require chances.size == runs.size + 1, max_starts >= 1
  proved require every start in 0..=last_possible_start(runs, stray_rarity) { chances[start] > 0.0 }

  claim is_best_before(result, chances.size, chances, runs, stray_rarity, max_starts)

  ends = Ends(runs, stray_rarity)
  before = exact_totals(chances)
  var best: Span? = none
  for last in 0..chances.size {
    // This covers the narrower ranges too, though they're never added up.
    invariant is_best_before(best, last, chances, runs, stray_rarity, max_starts)

    // Each start in it has some chance, so the widest range that ends here is the likeliest.
    first = ends.oldest_first(last, max(last + 1 - max_starts, 0)) else continue
    proof totals_rise(chances, first, last)

    span = Span { first, last, total: before[last + 1].sub(before[first]) }
    if best is not some(leader) or span.is_better_than(leader) { best = span }
  }

  best
}

// The older ranges are tried first, and so keep a tie.
fn Span.is_better_than(self, older: Span) -> Bool {
  order = @total.compare(older.total)
  order > 0 or (order == 0 and @last - @first < older.last - older.first)
}

// This goes by a range's exact total, since its confidence is rounded, and may be just below the
// chance of its only start.
fn has_likelier_start(chances: [F64], total: Integer) -> Bool {
  claim result == any chance in chances { units(chance) > total.value() }

  chances.any(chance => in_units(chance).compare(total) > 0)
}

// Adding up what's inside keeps the digits of a low confidence. The chances add up to 1 only within
// rounding, so dividing by their sum gives the whole range exactly 1, and no range more.
fn share_within(chances: [F64], first: Size, last: Size) -> F64 {
  proved require first <= last < chances.size

  chances[first..=last].sum() / chances.sum()
}

// The range is allowed, no other that's allowed beats it, and it has the confidence of its starts.
pub spec fn is_likeliest(
  range: Range,
  chances: [F64],
  runs: [Runs],
  stray_rarity: StrayRarity?,
  max_starts: Int,
) -> Bool {
  is_allowed(range.first, range.last, runs, stray_rarity, max_starts)
    and range.last < chances.size
    and identical(range.confidence, chances[range.first..=range.last].sum() / chances.sum())
    and every last in 0..=runs.size {
      every first in 0..=last {
        not (is_allowed(first, last, runs, stray_rarity, max_starts)
          and beats(first, last, range.first, range.last, chances))
      }
    }
}

pub spec fn is_as_likely_as_any_start(first: Int, last: Int, chances: [F64]) -> Bool {
  every chance in chances { units(chance) <= total_within(chances, first, last) }
}

pub spec fn any_is_likely_enough(
  chances: [F64],
  runs: [Runs],
  stray_rarity: StrayRarity?,
  max_starts: Int,
) -> Bool {
  any last in 0..=runs.size {
    any first in 0..=last {
      is_allowed(first, last, runs, stray_rarity, max_starts)
        and is_as_likely_as_any_start(first, last, chances)
    }
  }
}

pub spec fn any_is_allowed(runs: [Runs], stray_rarity: StrayRarity?, max_starts: Int) -> Bool {
  any last in 0..=runs.size {
    any first in 0..=last { is_allowed(first, last, runs, stray_rarity, max_starts) }
  }
}

// The range is short enough, and has ends that a range of some confidence could have.
spec fn is_allowed(
  first: Int,
  last: Int,
  runs: [Runs],
  stray_rarity: StrayRarity?,
  max_starts: Int,
) -> Bool {
  last - first + 1 <= max_starts and may_be_ends(first, last, runs, stray_rarity)
}

// The greater chance wins, then fewer starts, and then the older range.
spec fn beats(first: Int, last: Int, other_first: Int, other_last: Int, chances: [F64]) -> Bool {
  lead = total_within(chances, first, last) - total_within(chances, other_first, other_last)
  extra_starts = (last - first) - (other_last - other_first)
  lead > 0 or (lead == 0 and (extra_starts < 0 or (extra_starts == 0 and first < other_first)))
}

// Of the allowed ranges that end before the start `limit`, this is one that no other beats. It's
// none only if there are none.
spec fn is_best_before(
  best: Span?,
  limit: Int,
  chances: [F64],
  runs: [Runs],
  stray_rarity: StrayRarity?,
  max_starts: Int,
) -> Bool {
  (if best is some(span) {
    span.last < limit
      and is_allowed(span.first, span.last, runs, stray_rarity, max_starts)
      and span.total.value() == total_within(chances, span.first, span.last)
  })
    and every last in 0..limit {
      every first in 0..=last {
        if is_allowed(first, last, runs, stray_rarity, max_starts) {
          best is some(span) and not beats(first, last, span.first, span.last, chances)
        }
      }
    }
}
