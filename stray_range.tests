import ./nightly { Search }
import ./range { Report }
import ./samples {
  Case, builds_on, ends, expect_strays_and_crash_rate, has_enough_runs, record_runs, repeat,
  searched,
}

test "a crash on a build that's mostly clean is put down as a stray, until the setting is off" {
  var search = searched(10, [(1, 1, 29), (4, 0, 30), (5, 10, 30), (9, 10, 30)])
  trusting = search.report(0.95)
  expect ends(trusting) == (none, 1) and trusting.strays == 0

  search.set_stray_rarity(100)
  report = search.report(0.95)
  expect ends(report) == (4, 5) and report.is_settled and report.strays == 1
  expect report.confidence.to_fixed(4) == "0.9964" and report.crash_rate?.to_fixed(4) == "0.2386"

  resumed = Search.resume(search.save())
  expect resumed.stray_rarity() == 100 and resumed.history() == search.history()
  expect resumed.report(0.95) == report

  search.set_stray_rarity(none)
  expect search.report(0.95) == trusting
}

test "one crash alone gives no first bad build, however rare strays are" {
  search = searched(2, [(1, 1, 0)], stray_rarity: each(100, 1_000_000))
  expect search.report(0.95) == Report {
    last_good: none,
    first_bad: none,
    confidence: 1.0,
    crash_rate: none,
    is_settled: false,
    strays: 0,
  }
}

test "a second crash gives a first bad build" {
  report = searched(2, [(1, 2, 0)], stray_rarity: 100).report(0.95)
  expect ends(report) == (none, 1) and report.confidence.to_fixed(4) == "0.9995"
}

test "more confidence can move both ends" {
  search = searched(10, [(3, 0, 30), (4, 2, 8), (5, 10, 30)], stray_rarity: 100)
  loose = search.report(0.95)
  expect ends(loose) == (3, 4) and loose.confidence.to_fixed(4) == "0.9736" and loose.is_settled
  expect loose.strays == 0
  strict = search.report(0.999)
  expect ends(strict) == (none, 5) and not strict.is_settled
}

test "an unusable build settles the range, and changes nothing else" {
  var search = searched(10, [(1, 1, 29), (4, 0, 15), (6, 10, 30), (9, 10, 30)], stray_rarity: 100)
  report = search.report(0.95)
  chances = search.chances()
  expect ends(report) == (4, 6) and report.confidence.to_fixed(4) == "0.9636"
  expect not report.is_settled

  search.record(5, :unusable)
  expect search.report(0.95) == Report { ..report, is_settled: true }
  expect search.chances() == chances
}

test "crashes that are only as common as strays blame no build" {
  report = searched(10, [(9, 100, 9900)], stray_rarity: 100).report(0.95)
  expect ends(report) == (9, none) and report.confidence.to_fixed(4) == "0.9998"
  expect report.crash_rate is none and report.is_settled and report.strays == 100
}

test "an end's second run may be on a build between the ends, but not on one outside them" {
  // The dates put nearly all of the chance on build 22.
  var search = Search.new(builds_on(List.filled(22, 0) + [100_000, 100_000, 100_000]))
  search.set_stray_rarity(1_000_000)
  search.record(21, :clean)
  search.record(22, :crash)
  expect ends(search.report(0.9)) == (none, none)

  search.record(20, :clean)
  search.record(24, :crash)
  expect ends(search.report(0.9)) == (20, 24)

  search.record(23, :clean)
  expect ends(search.report(0.9)) == (21, 24)

  search.record(22, :crash)
  expect ends(search.report(0.9)) == (20, 22)
}

// The owner chose to keep this limit. No run of a usable build can give build 4 a second crash.
test "a range that leans on a stray stays unsettled, unless more confidence is asked for" {
  var search =
    searched(10, [(2, 0, 1000), (3, 10, 990), (4, 1, 0), (8, 1000, 0)], stray_rarity: 100)
  for build in 4..8 { search.record(build, :unusable) }

  loose = search.report(0.95)
  expect ends(loose) == (2, 4) and not loose.is_settled
  strict = search.report(0.99)
  expect ends(strict) == (3, 8) and strict.is_settled
}

test "so does a range that leans on one clean run of a build that became unusable" {
  var search = Search.new(builds_on([0, 1, 8, 9, 10]))
  search.set_stray_rarity(100)
  record_runs(edit search, [(1, 0, 1), (2, 30, 2), (3, 3, 0)])
  for build in 0..2 { search.record(build, :unusable) }

  loose = search.report(0.95)
  expect ends(loose) == (1, 3) and loose.confidence.to_fixed(4) == "0.9742" and not loose.is_settled
  strict = search.report(0.99)
  expect ends(strict) == (none, 2) and strict.is_settled
}

test "a tie goes to the greater confidence, and then to the older range" {
  runs = [Runs { crashes: 2, clean: 2 }; 3]
  expect range_among_strays([0.125, 0.25, 0.5, 0.125], runs, 100, 0.25).first == 2
  expect range_among_strays([0.125, 0.375, 0.375, 0.125], runs, 100, 0.25).first == 1
  expect range_among_strays([0.25; 4], runs, 100, 0.5)
    == Range { first: 0, last: 1, confidence: 0.5 }
}

test "the report is the model's, and no other range would be better" (
  case: Case,
  one_in: StrayRarity,
  level: u8,
) {
  wanted = (F64(level) + 0.5) / 256.0
  search = case.search(one_in)
  model = case.model(one_in)
  count = search.builds().size
  report = search.report(wanted)
  (good, bad) = (report.last_good else -1, report.first_bad else count)
  expect has_enough_runs(search, good, bad) and report.confidence >= wanted
  expect report.confidence.is_near(model.chance_within(good + 1, bad), 1e-9)
  expect_strays_and_crash_rate(report, search, model)

  for other_bad in 0..=count {
    for other_good in -1..other_bad {
      chance = model.chance_within(other_good + 1, other_bad)
      if chance < wanted + 1e-9 or not has_enough_runs(search, other_good, other_bad) { continue }

      expect other_bad - other_good >= bad - good
      expect other_bad - other_good > bad - good or chance <= report.confidence + 1e-9
    }
  }
}
