import ./nightly { Search }
import ./samples { Case, builds_on, ends, nightlies, repeat, searched }

test "with no trials, the range is everything" {
  expect Search.new(nightlies(5)).report(0.5) == Report {
    last_good: none,
    first_bad: none,
    confidence: 1.0,
    crash_rate: none,
    is_settled: false,
    strays: 0,
  }
}

test "a confidence has to be between 0 and 1" {
  expect Search.new(nightlies(2))
    .report(each(0.0, 1.0, -0.5, 95.0, F64.nan())) fails :bad_confidence
}

// Build 5 crashes half of the time, and build 1 has run clean often enough to be trusted.
fn crashing_half_the_time() -> Search {
  var search = Search.new(nightlies(8))
  repeat(edit search, 5, :crash, 20)
  repeat(edit search, 5, :clean, 20)
  repeat(edit search, 1, :clean, 20)
  search
}

test "more confidence takes a wider range" {
  var search = crashing_half_the_time()
  repeat(edit search, 4, :clean, 5)

  loose = search.report(0.8)
  expect loose.last_good == 4 and loose.first_bad == 5 and loose.is_settled
  strict = search.report(0.99)
  expect strict.last_good == 1 and strict.first_bad == 5 and not strict.is_settled
}

test "the crash rate is estimated from the builds that have the fault" {
  rate = crashing_half_the_time().report(0.95).crash_rate else panic("there was a crash")
  expect rate.is_near(0.5, 0.02)
}

test "the crash rate allows for clean builds that may have the fault too" {
  // The rates are 0.95, 0.76, 0.608 and 0.4864. A crash weighs each by itself, and the clean run
  // then weighs it by 2 less itself, which is the two starts' chances of that added up.
  var search = Search.new(builds_on([0, 0]), 2)
  search.record(1, :crash)
  alone = search.report(0.95).crash_rate else panic("there was a crash")

  search.record(0, :clean)
  rate = search.report(0.95).crash_rate else panic("there was a crash")
  expect alone.is_near(0.7440, 0.0001) and rate.is_near(0.7201, 0.0001)
}

test "the crash rate is the model's mean over every start" (case: Case) {
  search = case.search()
  if search.report(0.95).crash_rate is some(rate) {
    expected = case.model().mean_rate()
    expect (rate - expected).abs() <= expected * 1e-9
  } else {
    expect search.history().all(trial => trial.outcome != :crash)
  }
}

test "a crash on every run is reported as no more than 95%" {
  count = each(1..40)
  var search = Search.new(nightlies(count))
  repeat(edit search, count - 1, :crash, 200)
  rate = search.report(0.95).crash_rate else panic("there was a crash")
  expect 0.9499 < rate <= 0.95
}

test "unusable builds stay in the range together, until one of them runs" {
  var search = crashing_half_the_time()
  for build in 2..=4 { search.record(build, :unusable) }

  // Even a range that only has to be right one time in ten doesn't guess among them.
  report = search.report(each(0.1, 0.95))
  expect report.last_good == 1 and report.first_bad == 5 and report.is_settled

  search.record(3, :clean)
  expect not search.report(0.95).is_settled
}

test "when every build is unusable, the range is settled at what the earlier runs showed" {
  var tried = crashing_half_the_time(), untried = Search.new(nightlies(8))
  for build in 0..8 {
    tried.record(build, :unusable)
    untried.record(build, :unusable)
  }

  narrow = tried.report(0.95)
  expect narrow.last_good == 1 and narrow.first_bad == 5 and narrow.is_settled
  wide = untried.report(0.95)
  expect wide.last_good is none and wide.first_bad is none and wide.is_settled
}

test "an outage settles a hunt, even once it's resumed, until somebody runs a build" {
  var stopped = searched(10, [(1, 0, 20), (7, 10, 10)])
  for build in 0..10 { stopped.record(build, :unusable) }

  var search = Search.resume(stopped.save())
  expect ends(search.report(0.95)) == (1, 7) and search.report(0.95).is_settled
  expect search.next_trial([8.0; 10], 1.0) is none

  search.record(4, :clean)
  expect ends(search.report(0.95)) == (1, 7) and not search.report(0.95).is_settled
  next = search.next_trial([8.0; 10], 1.0) else panic("build 4 is usable")
  expect next.build == 4 and next.max_runs == 4
  expect next.bits.to_fixed(4) == "0.7196" and next.minutes.to_fixed(3) == "11.324"
}

test "the same clean runs clear builds or not, depending on the rarity" {
  var rare = Search.new(nightlies(11), 4000)
  repeat(edit rare, 9, :clean, 800)
  expect ends(rare.report(0.95)) == (none, none)

  usual = searched(11, [(9, 0, 800)]).report(0.95)
  expect ends(usual) == (9, none) and usual.confidence.to_fixed(4) == "0.9914"
  expect not usual.is_settled
}

test "one clean run doesn't clear a build, even when the dates favor the next" {
  var search = Search.new(builds_on(List.filled(20, 0) + [1000]))
  repeat(edit search, 20, :crash, 50)
  search.record(19, :clean)
  expect search.chances()[20] > 0.99
  expect search.report(0.95).last_good is none

  search.record(19, :clean)
  expect search.report(0.95).last_good == 19
}

test "two clean runs don't clear the older of two monthly builds of a 1% crash" {
  var search = Search.new(builds_on([0, 31]))
  repeat(edit search, 1, :crash, 10)
  repeat(edit search, 1, :clean, 990)
  repeat(edit search, 0, :clean, 2)

  report = search.report(0.95)
  expect report.last_good is none and not report.is_settled
}

test "a crash on a build that had been cleared moves the range back" {
  var search = crashing_half_the_time()
  search.record(1, :crash)
  report = search.report(0.95)
  expect report.last_good is none and report.first_bad == 1
}

test "the confidence is the model's, and no narrower range would do" (case: Case, level: u8) {
  wanted = (F64(level) + 0.5) / 256.0
  search = case.search()
  model = case.model()
  report = search.report(wanted)
  first = (report.last_good else -1) + 1
  last = report.first_bad else search.builds().size
  expect report.confidence.is_near(model.chance_within(first, last), 1e-9)

  clean = search.history().filter(trial => trial.outcome == :clean and trial.build < last)
  for trial in clean {
    if trial.build >= first and clean.count(other => other.build >= trial.build) >= 2 {
      expect model.chance_within(trial.build + 1, last) < wanted + 1e-9
    }
  }
}
