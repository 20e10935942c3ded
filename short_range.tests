import ./nightly { Search }
import ./range { Report }
import ./samples {
  Case, builds_on, ends, expect_strays_and_crash_rate, has_enough_runs, nightlies, record_runs,
  repeat, searched,
}

fn unfinished() -> Search {
  searched(10, [(1, 0, 10), (2, 0, 4), (3, 0, 3), (4, 0, 3), (5, 2, 6)])
}

fn unfinished_among_strays() -> Search {
  searched(
    10,
    [(2, 0, 20), (3, 0, 20), (4, 2, 28), (5, 2, 8), (6, 5, 15), (9, 10, 30)],
    stray_rarity: 100,
  )
}

test "a shorter range has less confidence, and may be settled all the same" {
  three = unfinished().report_likeliest(3)
  expect ends(three) == (2, 5) and not three.is_settled and three.strays == 0
  expect three.confidence.to_fixed(4) == "0.8462" and three.crash_rate?.to_fixed(4) == "0.1760"

  one = unfinished().report_likeliest(1)
  expect ends(one) == (4, 5) and one.confidence.to_fixed(4) == "0.4659" and one.is_settled
}

test "with room to spare, the range is every start that's still possible" {
  report = unfinished().report_likeliest(each(6, 1_000_000, Int.max_value()))
  expect ends(report) == (none, 5) and report.confidence == 1.0
}

test "among strays, the size decides which crashes are put down as strays" {
  one = unfinished_among_strays().report_likeliest(1)
  expect ends(one) == (4, 5) and one.is_settled and one.strays == 2
  expect one.confidence.to_fixed(4) == "0.5704" and one.crash_rate?.to_fixed(4) == "0.2090"

  two = unfinished_among_strays().report_likeliest(2)
  expect ends(two) == (3, 5) and not two.is_settled and two.strays == 0
  expect two.confidence.to_fixed(4) == "0.9779"
}

test "an unusable build settles the likeliest range, and changes nothing else" {
  var search = unfinished_among_strays()
  report = search.report_likeliest(2)
  search.record(4, :unusable)
  expect search.report_likeliest(2) == Report { ..report, is_settled: true }
}

test "that no build has the fault counts as a start" {
  search = searched(10, [(8, 0, 20), (9, 0, 100)])
  one = search.report_likeliest(1)
  expect ends(one) == (9, none) and one.confidence.to_fixed(4) == "0.4860"
  expect one.crash_rate is none and one.is_settled

  two = search.report_likeliest(2)
  expect ends(two) == (8, none) and two.confidence.to_fixed(4) == "0.5465" and not two.is_settled
}

test "a size below 1 is refused, and asking changes nothing" {
  search = unfinished()
  saved = search.save()
  for size in [0, -1, Int.min_value()] { expect search.report_likeliest(size) fails :bad_size }
  for size in [3, 1, 6, 1_000_000] { _ = search.report_likeliest(size) }

  expect search.save() == saved and ends(search.report(0.95)) == (none, 5)
}

test "builds that never ran aren't told apart to make a range short enough" {
  var search = searched(10, [(1, 0, 20), (5, 5, 0)], stray_rarity: each(none, 100))
  if each(false, true) {
    for build in 2..5 { search.record(build, :unusable) }
  }

  expect search.report_likeliest(3) fails :no_range_so_short(3)
  expect ends(search.report_likeliest(each(4, 5))) == (1, 5)
}

test "with no trials, the only range is everything" {
  search = Search.new(nightlies(5))
  expect search.report_likeliest(5) fails :no_range_so_short(5)
  expect search.report_likeliest(6) == search.report(0.5)
}

test "one clean run doesn't clear a build to make a range short enough" {
  var search = searched(10, [(2, 0, 1), (4, 0, 1), (5, 5, 0)], stray_rarity: each(none, 100))
  expect search.report_likeliest(2) fails :no_range_so_short(2)
  expect ends(search.report_likeliest(3)) == (2, 5)

  search.record(4, :clean)
  expect ends(search.report_likeliest(2)) == (4, 5)
}

test "among strays, one crash alone doesn't give a short range its first bad build" {
  var search = searched(10, [(4, 0, 20), (5, 1, 0)], stray_rarity: 100)
  expect search.report_likeliest(5) fails :no_range_so_short(5)
  expect ends(search.report_likeliest(6)) == (4, none)

  search.record(6, :crash)
  expect search.report_likeliest(1) fails :no_range_so_short(1)
  expect ends(search.report_likeliest(2)) == (4, 6)
}

test "a build that never crashed isn't the first bad one, even when the dates favor it" {
  var search = Search.new(builds_on([0, 1000, 1001]))
  for build in 0..2 { repeat(edit search, build, :clean, 2) }
  search.record(2, :crash)
  expect search.chances()[1] > 0.5
  expect search.report_likeliest(1) fails :unlikely_range(1)
  expect ends(search.report_likeliest(2)) == (0, 2)
}

// Builds 2 to 5 each have a quarter of the chance, and only "in no build" can be a range by itself.
test "a range that's almost surely wrong is refused" {
  search = searched(10, [(1, 0, 30), (5, 10, 30), (9, 10, 30)], stray_rarity: 100)
  saved = search.save()
  for size in 1..=3 {
    expect search.report_likeliest(size) fails :unlikely_range(size)
  }

  four = search.report_likeliest(4)
  expect ends(four) == (1, 5) and four.confidence.to_fixed(4) == "0.9994"

  all = search.report_likeliest(11)
  expect ends(all) == (none, none) and all.confidence == 1.0
  expect search.save() == saved
}

// Build 3 comes this many days after build 2, and the other builds are daily.
fn after_a_gap(days: Int) -> Search {
  var search =
    Search.new(builds_on(List.filled_by(10, at => if at < 3 { at } else { at - 1 + days })))
  repeat(edit search, 2, :clean, 30)
  repeat(edit search, 3, :clean, 2)
  repeat(edit search, 6, :crash, 2)
  repeat(edit search, 6, :clean, 18)
  search
}

test "without strays too, a range is refused if one start is likelier" {
  search = after_a_gap(4)
  chances = search.chances()
  expect chances[3].to_fixed(4) == "0.4865" and chances[4..=6].sum().to_fixed(4) == "0.4439"
  expect search.report_likeliest(3) fails :unlikely_range(3)

  four = search.report_likeliest(4)
  expect ends(four) == (2, 6) and four.confidence.to_fixed(4) == "0.9304"
}

test "a range may leave out the likeliest start, if it's likelier as a whole" {
  search = after_a_gap(3)
  chances = search.chances()
  expect chances[3].to_fixed(4) == "0.4165" and chances.max() == chances[3]

  three = search.report_likeliest(3)
  expect ends(three) == (3, 6) and three.confidence.to_fixed(4) == "0.5067"
}

test "an unlikely range is reported if no start is likelier" {
  one = searched(10, [(8, 0, 2), (9, 0, 2)]).report_likeliest(1)
  expect ends(one) == (9, none) and one.confidence.to_fixed(4) == "0.1372"
}

test "a start is taken in if there's room, though its chance is too small to show" {
  search = searched(4, [(0, 0, 100), (1, 0, 100), (2, 100, 0)])
  expect search.report_likeliest(1).confidence == 1.0
  expect ends(search.report_likeliest(2)) == (0, 2)
  expect ends(search.report_likeliest(3)) == (none, 2)
}

// No build has run twice, so each end needs a run of another build.
fn single_runs() -> Search {
  var search = Search.new(builds_on([0, 0, 0, 1, 1, 2, 2, 2, 3, 3]))
  record_runs(edit search, [(2, 0, 1), (4, 0, 1), (6, 1, 0), (8, 1, 0)])
  search.record(3, :unusable)
  search
}

test "single runs back up the same ends by size as by confidence" {
  search = single_runs()
  expect search.report_likeliest(3) fails :no_range_so_short(3)
  for report in [search.report_likeliest(4), search.report_likeliest(6), search.report(0.5)] {
    expect ends(report) == (2, 6) and report.confidence.to_fixed(4) == "0.8535"
  }

  seven = search.report_likeliest(7)
  expect ends(seven) == (none, 6) and seven.confidence == 1.0
}

test "among strays too, single runs back up the same ends by size as by confidence" {
  var search = single_runs()
  search.set_stray_rarity(100)
  expect search.report_likeliest(5) fails :no_range_so_short(5)
  for report in [search.report_likeliest(6), search.report(0.5)] {
    expect ends(report) == (2, 8) and report.confidence.to_fixed(4) == "0.8501"
  }

  eight = search.report_likeliest(8)
  expect ends(eight) == (2, none) and eight.confidence.to_fixed(4) == "0.8507"
  nine = search.report_likeliest(9)
  expect ends(nine) == (none, 8) and nine.confidence.to_fixed(4) == "0.9994"
}

// Only 1.8% of build 9's runs crashed.
test "a short range's crash rate is a mean over every start, and so may be too high" {
  one = searched(10, [(8, 3, 1000), (9, 20, 1100)], stray_rarity: 100).report_likeliest(1)
  expect ends(one) == (8, 9) and one.confidence.to_fixed(4) == "0.7247"
  expect one.strays == 3 and one.crash_rate?.to_fixed(4) == "0.0485"
}

fn likeliest(chances: [F64], runs: [Runs], max_starts: Int) -> (Int, Int) {
  span = likeliest_span(chances, runs, 100, max_starts) else panic("a range is short enough")
  (span.first, span.last)
}

const tried = Runs { crashes: 2, clean: 2 }

test "a tie goes to fewer starts, and then to the older range" {
  expect likeliest([0.25; 4], [tried; 3], 2) == (0, 1)
  expect likeliest([0.125, 0.375, 0.375, 0.125], [tried; 3], 1) == (1, 1)
  expect likeliest([0.25, 0.25, 0.5], [Runs {}, tried], 2) == (2, 2)
  expect likeliest([0.5, 0.25, 0.25], [tried, Runs {}], 2) == (0, 0)
}

test "ranges are told apart by chances that a float's sum would lose" {
  expect likeliest([1e-300, 1.0, 2e-300], [tried; 2], 2) == (1, 2)

  // Only the two starts in the middle can be a range by themselves.
  runs = [Runs {}, tried, tried, tried, Runs {}]
  expect likeliest([0.25, 0.25, 1e-300, 2e-300, 0.25, 0.25], runs, 1) == (3, 3)
}

fn loses_to_one_start(first: Size, last: Size, chances: [F64]) -> Bool {
  before = exact_totals(chances)
  has_likelier_start(chances, before[last + 1].sub(before[first]))
}

test "only a start that's strictly likelier counts against a range, by however little" {
  expect not loses_to_one_start(1, 2, [0.5, 0.25, 0.25])
  expect not loses_to_one_start(1, 2, [0.5, 0.5, 1e-300])
  expect loses_to_one_start(1, 2, [0.5 + F64.epsilon() / 2.0, 0.25, 0.25])

  // As floats, this range's chances add up to the last start's.
  expect loses_to_one_start(1, 2, [0.0, 0.25, 0.25 - F64.epsilon() / 8.0, 0.5])
}

// Most generated searches have a crash in an old build, which would leave few ranges to choose
// from.
fn Case.clean_before(self, start: u8) -> Case {
  var case = copy self
  for at, trial in @trials {
    if trial.outcome == :crash and @build(trial.pick) < @build(start) {
      case.trials[at].outcome = :clean
    }
  }

  case
}

test "the report is the model's, and no range that's short enough is likelier" (
  generated: Case,
  start: u8,
  one_in: StrayRarity,
) {
  case = generated.clean_before(each(0, start))
  stray_rarity: StrayRarity? = each(none, one_in)
  search = case.search(stray_rarity)
  model = case.model(stray_rarity)
  count = search.builds().size

  best_start = List.filled_by(count + 1, at => model.chance_within(at, at)).max()
    else panic("there is a start")

  // This grows with the size, to hold the chance of every range that could be reported.
  var allowed = List<F64>()
  for size in 1..=count + 2 {
    for good in -1..=count - size {
      if has_enough_runs(search, good, good + size) {
        allowed.push(model.chance_within(good + 1, good + size))
      }
    }

    greatest = allowed.max() else {
      expect search.report_likeliest(size) fails :no_range_so_short(size)
      continue
    }

    // The model's rounding can't say which way a near tie goes, but an exact one isn't refused.
    report = search.report_likeliest(size) catch :unlikely_range(_) {
      expect greatest < best_start * (1.0 + 1e-9)
      expect not allowed.has(best_start)
      continue
    }

    (good, bad) = (report.last_good else -1, report.first_bad else count)
    expect 1 <= bad - good <= size and has_enough_runs(search, good, bad)
    expect report.confidence.is_near(model.chance_within(good + 1, bad), greatest * 1e-9)
    expect report.confidence.is_near(greatest, greatest * 1e-9) and 0.0 < report.confidence <= 1.0
    expect_strays_and_crash_rate(report, search, model)
  }
}

test "a range that `report` gives is no likelier than the likeliest of its size" (
  case: Case,
  one_in: StrayRarity,
  level: u8,
) {
  search = case.search(each(none, one_in))
  report = search.report((F64(level) + 0.5) / 256.0)
  size = (report.first_bad else search.builds().size) - (report.last_good else -1)
  likeliest_one = search.report_likeliest(size) catch :unlikely_range(_) {
    expect search.chances().any(chance => chance > report.confidence - 1e-12)
    return
  }

  expect likeliest_one.confidence >= report.confidence - 1e-12
}

test "a range that's given by size is as likely as any start, by the model's chances" (
  generated: Case,
  start: u8,
  one_in: StrayRarity,
) {
  case = generated.clean_before(each(0, start))
  stray_rarity: StrayRarity? = each(none, one_in)
  search = case.search(stray_rarity)
  model = case.model(stray_rarity)
  count = search.builds().size

  var was_answered = false
  for size in 1..=count + 1 {
    report = search.report_likeliest(size) catch _ {
      expect size <= count and not was_answered
      continue
    }

    was_answered = true
    for at in 0..=count {
      expect model.chance_within(at, at) <= report.confidence * (1.0 + 1e-9)
    }
  }
}
