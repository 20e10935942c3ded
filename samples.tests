// Builds and searches for the tests to start from, and what they ask of a report.

import time { Date }
import ./belief { Rarity, StrayRarity }
import ./builds { Build }
import ./model { Model }
import ./nightly { Search }
import ./range { Report }
import ./trials { Outcome }

// Returns a build for each of these days, which count from the start of 2026.
pub fn builds_on(days: [Int]) -> List<Build> {
  new_year = Date { year: 2026, month: 1, day: 1 }
  List.filled_by(days.size, at => Build {
    name: "build {at}",
    date: new_year.plus_days(days[at]) else panic("the day is on the calendar"),
  })
}

pub fn nightlies(count: Size) -> List<Build> { builds_on(List.filled_by(count, day => day)) }

pub fn repeat(edit search: Search, build: Int, outcome: Outcome, count: Int) {
  for _ in 0..count { search.record(build, outcome) }
}

// Each of `runs` is a build, its crashes and its clean runs.
pub fn record_runs(edit search: Search, runs: [(Int, Int, Int)]) {
  for (build, crashes, clean) in runs {
    repeat(edit search, build, :crash, crashes)
    repeat(edit search, build, :clean, clean)
  }
}

// Returns a search among `count` nightlies, after those runs.
pub fn searched(count: Size, runs: [(Int, Int, Int)], stray_rarity: Int? = none) -> Search {
  var search = Search.new(nightlies(count))
  search.set_stray_rarity(stray_rarity)
  record_runs(edit search, runs)
  search
}

pub fn ends(report: Report) -> (Int?, Int?) { (report.last_good, report.first_bad) }

// The rule for the ends, by counting trials. -1 and the number of builds stand for missing ones.
pub fn has_enough_runs(search: Search, good: Int, bad: Int) -> Bool {
  count = search.builds().size
  clean = search.history().filter(trial => trial.outcome == :clean).map(trial => Int(trial.build))
  crashed = search.history().filter(trial => trial.outcome == :crash).map(trial => Int(trial.build))

  // Without strays, a range ends at the oldest crash, and so one crash is enough.
  has_crashes = if search.stray_rarity() is none {
    bad == (crashed.min() else count)
  } else {
    bad == count or (crashed.has(bad) and crashed.count(build => good < build <= bad) >= 2)
  }

  has_crashes
    and (good == -1 or (clean.has(good) and clean.count(build => good <= build < bad) >= 2))
}

pub fn expect_strays_and_crash_rate(report: Report, search: Search, model: Model) {
  (good, bad) = (report.last_good else -1, report.first_bad else search.builds().size)
  expect report.strays == search.runs()[..good + 1].sum(runs => Int(runs.crashes))
  expect (report.crash_rate is none) == (bad == search.builds().size)
  if report.crash_rate is some(rate) { expect rate.is_near(model.mean_rate(), rate * 1e-9) }
}

// A generated search. It has few builds, so that its trials often name the same one.
pub data Case { gaps: Gaps, rarity: Rarity, trials: Trials }
pub data AnyTrial { pick: u8, outcome: Outcome }

// Seven of the longest gaps reach almost to the end of the calendar.
pub type Gap = Int where 0 <= it <= 400_000
pub type Gaps = List<Gap> where it.size <= 7
pub type Trials = List<AnyTrial> where it.size <= 40

pub fn Case.days(self) -> List<Int> {
  List.filled_by(@gaps.size + 1, at => @gaps[..at].sum(gap => Int(gap)))
}

pub fn Case.build(self, pick: u8) -> Int { Int(pick) % (@gaps.size + 1) }

pub fn Case.search(self, stray_rarity: StrayRarity? = none) -> Search {
  var search = Search.new(builds_on(@days()), @rarity)
  search.set_stray_rarity(stray_rarity)
  for trial in @trials { search.record(@build(trial.pick), trial.outcome) }
  search
}

pub fn Case.model(self, stray_rarity: StrayRarity? = none) -> Model {
  var model = Model.new(@days(), @rarity, stray_rarity)
  for trial in @trials { model = model.after(@build(trial.pick), trial.outcome) }
  model
}
