// Finds the likeliest range that has no more than a given number of starts.

import big { Integer }
import ./belief { last_start }
import ./range { Range }
import ./stray_range { past_newest }
import ./trials { Runs }

// Returns the range with the greatest total chance, of those that are short enough and have runs to
// back up their ends. Returns none if there's no such range.
pub fn likeliest_range(
  chances: [F64],
  runs: [Runs],
  allows_strays: Bool,
  max_starts: Int,
) -> Range? {
  proved require chances.size == runs.size + 1

  // Totals are exact, since floats would tie all the ranges that are nearly sure, or very unlikely.
  before = exact_totals(chances)
  var best: Span? = none, best_total = Integer.from_int(0)
  for span in widest_spans(runs, allows_strays, max_starts) {
    total = before[span.last + 1].sub(before[span.first])
    order = total.compare(best_total)

    // The older ranges come first, and so keep a tie.
    if best is some(rival) and (order < 0 or (order == 0 and span.size() >= rival.size())) {
      continue
    }

    (best, best_total) = (span, total)
  }

  Span { first, last } = try best
  Range { first, last, confidence: share_within(chances, first, last) }
}

// The starts from `first` to `last`.
data Span { first: Size, last: Size }

fn Span.size(self) -> Int { @last - @first + 1 }

// Returns the widest range that's allowed to end at each start, where there is one, oldest first.
// Each start in it has some chance, so a narrower range with the same end is less likely.
fn widest_spans(runs: [Runs], allows_strays: Bool, max_starts: Int) -> List<Span> {
  past_clean = past_newest(runs.map(build => build.clean > 0))
  past_crash = past_newest(runs.map(build => build.crashes > 0))
  oldest_crash = last_start(runs)

  var spans = List<Span>(), first: Size = 0
  for last in 0..runs.size + 1 {
    while first <= last and (last - first >= max_starts or not can_begin_at(first, runs)) {
      first += 1
    }

    if first > last { continue }

    // An end's second run may be on a build between the ends.
    is_good_backed_up = first == 0 or runs[first - 1].clean >= 2 or past_clean[last] > first
    is_bad_backed_up = if not allows_strays {
      last == oldest_crash
    } else {
      last == runs.size
        or runs[last].crashes >= 2
        or (runs[last].crashes == 1 and past_crash[last] > first)
    }

    if is_good_backed_up and is_bad_backed_up { spans.push(Span { first, last }) }
  }

  spans
}

fn can_begin_at(start: Size, runs: [Runs]) -> Bool {
  proved require start <= runs.size

  start == 0 or runs[start - 1].clean >= 1
}

// Adding up what's inside keeps the digits of a low confidence. The chances add up to 1 only within
// rounding, so dividing by their sum gives the whole range exactly 1, and no range more.
fn share_within(chances: [F64], first: Size, last: Size) -> F64 {
  proved require first <= last < chances.size

  chances[first..=last].sum() / chances.sum()
}

// Returns the total of the chances before each start, and then of them all.
fn exact_totals(chances: [F64]) -> List<Integer> {
  var totals = List.filled(chances.size + 1, Integer.from_int(0))
  for start, chance in chances { totals[start + 1] = totals[start].add(in_units(chance)) }

  totals
}

// Returns a chance as a whole number of the smallest floats, which loses nothing.
fn in_units(chance: F64) -> Integer {
  exponent = Int(chance.bits() >> 52)
  fraction = Int(chance.bits() & ((1 << 52) - 1))
  if exponent == 0 { return Integer.from_int(fraction) }
  Integer.from_int(fraction + (1 << 52)).shl(exponent - 1)
}
