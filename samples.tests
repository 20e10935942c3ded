// Builds and searches for the tests to start from.

import time { Date }
import ./builds { Build }
import ./nightly { Search }
import ./trials { Outcome }

// Returns a build for each of these days, which count from the start of 2026.
pub fn builds_on(days: [Int]) -> List<Build> {
  new_year = Date { year: 2026, month: 1, day: 1 }
  List.filled_by(days.size, at => Build {
    name: "build {at}",
    date: new_year.plus_days(days[at]) else panic("the day is on the calendar"),
  })
}

pub fn nightlies(count: Size) -> List<Build> { builds_on(List.filled_by(count, day => day)) }

pub fn repeat(edit search: Search, build: Int, outcome: Outcome, count: Int) {
  for _ in 0..count { search.record(build, outcome) }
}
