// Finds the likeliest range that has no more than a given number of starts.

import big { Integer }
import ./belief { StrayRarity, last_start }
import ./exact_chances { exact_totals, in_units, total_before, total_within, totals_rise, units }
import ./range { Range }
import ./range_ends { Ends, may_be_ends }
import ./trials { Runs }

// Returns the range with the greatest total chance, of those that are short enough and have runs to
// back up their ends. Returns none if there's no such range.
pub fn likeliest_range(
  chances: [F64],
  runs: [Runs],
  stray_rarity: StrayRarity?,
  max_starts: Int,
) -> Range? {
  proved require chances.size == runs.size + 1, max_starts >= 1
  proved require every start, chance in chances {
    if stray_rarity is not none or start <= last_start(runs) { chance > 0.0 }
  }

  claim (result is none) == not any_is_allowed(runs, stray_rarity, max_starts)
  claim if result is some(range) { is_likeliest(range, chances, runs, stray_rarity, max_starts) }

  before = exact_totals(chances)
  var best: Span? = none, best_total = Integer.from_int(0)
  spans = widest_spans(runs, stray_rarity, max_starts)
  for at, span in spans {
    invariant (best is none) == (at == 0)
    invariant if best is some(leader) {
      is_allowed(leader.first, leader.last, runs, stray_rarity, max_starts)
        and best_total.value() == total_within(chances, leader.first, leader.last)
        and (every later in at..spans.size { leader.last < spans[later].last })
        and every earlier in 0..at {
          not beats(spans[earlier].first, spans[earlier].last, leader.first, leader.last, chances)
        }
    }

    total = before[span.last + 1].sub(before[span.first])
    order = total.compare(best_total)

    // The older ranges come first, and so keep a tie.
    if best is some(rival) and (order < 0 or (order == 0 and span.size() >= rival.size())) {
      continue
    }

    (best, best_total) = (span, total)
  }

  // Any other range lies inside one of the spans, and so is less likely than that.
  prove every span in spans {
    every first in span.first + 1..=span.last {
      total_before(chances, span.first) < total_before(chances, first)
    }
  } by {
    totals_rise(chances, span.first, span.last)
  }

  Span { first, last } = try best
  Range { first, last, confidence: share_within(chances, first, last) }
}

// Returns true if any one start is likelier than the whole range. This goes by exact totals, since
// the range's confidence is rounded, and may be just below the chance of its only start.
pub fn has_likelier_start(range: Range, chances: [F64]) -> Bool {
  proved require range.first <= range.last < chances.size

  claim result == not is_as_likely_as_any_start(range.first, range.last, chances)

  var total = Integer.from_int(0)
  for start in range.first..range.last + 1 {
    invariant total.value() == total_within(chances, range.first, start - 1)

    total = total.add(in_units(chances[start]))
  }

  chances.any(chance => in_units(chance).compare(total) > 0)
}

// The starts from `first` to `last`.
data Span { first: Size, last: Size }

fn Span.size(self) -> Int { @last - @first + 1 }

// Returns the widest range that's allowed to end at each start, where there is one, oldest first.
// Each start in it has some chance, so a narrower range with the same end is less likely.
fn widest_spans(runs: [Runs], stray_rarity: StrayRarity?, max_starts: Int) -> List<Span> {
  proved require max_starts >= 1

  claim every span in result {
    is_allowed(span.first, span.last, runs, stray_rarity, max_starts)
  }

  claim is_oldest_first(result)
  claim covers(result, runs.size + 1, runs, stray_rarity, max_starts)

  ends = Ends(runs, stray_rarity)
  var spans = List<Span>()
  for last in 0..runs.size + 1 {
    invariant every span in spans {
      span.last < last and is_allowed(span.first, span.last, runs, stray_rarity, max_starts)
    }

    invariant covers(spans, last, runs, stray_rarity, max_starts)

    first = ends.oldest_first(last, max(last + 1 - max_starts, 0)) else continue
    spans.push(Span { first, last })
  }

  spans
}

// Adding up what's inside keeps the digits of a low confidence. The chances add up to 1 only within
// rounding, so dividing by their sum gives the whole range exactly 1, and no range more.
fn share_within(chances: [F64], first: Size, last: Size) -> F64 {
  proved require first <= last < chances.size

  chances[first..=last].sum() / chances.sum()
}

// The range is allowed, no other that's allowed beats it, and it has the confidence of its starts.
pub spec fn is_likeliest(
  range: Range,
  chances: [F64],
  runs: [Runs],
  stray_rarity: StrayRarity?,
  max_starts: Int,
) -> Bool {
  is_allowed(range.first, range.last, runs, stray_rarity, max_starts)
    and range.last < chances.size
    and identical(range.confidence, chances[range.first..=range.last].sum() / chances.sum())
    and every last in 0..=runs.size {
      every first in 0..=last {
        not (is_allowed(first, last, runs, stray_rarity, max_starts)
          and beats(first, last, range.first, range.last, chances))
      }
    }
}

pub spec fn is_as_likely_as_any_start(first: Int, last: Int, chances: [F64]) -> Bool {
  every chance in chances { units(chance) <= total_within(chances, first, last) }
}

pub spec fn any_is_likely_enough(
  chances: [F64],
  runs: [Runs],
  stray_rarity: StrayRarity?,
  max_starts: Int,
) -> Bool {
  any last in 0..=runs.size {
    any first in 0..=last {
      is_allowed(first, last, runs, stray_rarity, max_starts)
        and is_as_likely_as_any_start(first, last, chances)
    }
  }
}

pub spec fn any_is_allowed(runs: [Runs], stray_rarity: StrayRarity?, max_starts: Int) -> Bool {
  any last in 0..=runs.size {
    any first in 0..=last { is_allowed(first, last, runs, stray_rarity, max_starts) }
  }
}

// The range is short enough, and has ends that a range of some confidence could have.
spec fn is_allowed(
  first: Int,
  last: Int,
  runs: [Runs],
  stray_rarity: StrayRarity?,
  max_starts: Int,
) -> Bool {
  last - first + 1 <= max_starts and may_be_ends(first, last, runs, stray_rarity)
}

// The greater chance wins, then fewer starts, and then the older range.
spec fn beats(first: Int, last: Int, other_first: Int, other_last: Int, chances: [F64]) -> Bool {
  lead = total_within(chances, first, last) - total_within(chances, other_first, other_last)
  extra_starts = (last - first) - (other_last - other_first)
  lead > 0 or (lead == 0 and (extra_starts < 0 or (extra_starts == 0 and first < other_first)))
}

spec fn is_oldest_first(spans: [Span]) -> Bool {
  every later in 0..spans.size {
    every earlier in 0..later { spans[earlier].last < spans[later].last }
  }
}

// Each allowed range that ends before the start `limit` is inside a span that has the same end.
spec fn covers(
  spans: [Span],
  limit: Int,
  runs: [Runs],
  stray_rarity: StrayRarity?,
  max_starts: Int,
) -> Bool {
  every last in 0..limit {
    every first in 0..=last {
      if is_allowed(first, last, runs, stray_rarity, max_starts) {
        any span in spans { span.last == last and span.first <= first }
      }
    }
  }
}
