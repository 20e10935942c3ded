import random
import ./model { Model }
import ./samples { Case, builds_on, nightlies, repeat }

test "a search needs builds, from oldest to newest, each with its own name" {
  expect Search.new([]) fails :no_builds
  expect Search.new(builds_on([0, 2, 1])) fails :out_of_order(2)
  expect Search.new(nightlies(2) + builds_on([5])) fails :repeated_name(2)
  expect Search.new(builds_on([0, 0, 9])).builds() == builds_on([0, 0, 9])
}

test "a name or a date is checked against the right builds, wherever they are" {
  later = each(1..5)
  var renamed = nightlies(5), backdated = builds_on([1, 3, 5, 7, 9])
  renamed[later].name = "build {each(0..later)}"
  expect Search.new(renamed) fails :repeated_name(later)

  backdated[later].date = backdated[later - 1].date.plus_days(-1) else panic("it's on the calendar")
  expect Search.new(backdated) fails :out_of_order(later)
}

test "the rarest crash has to be intermittent" {
  expect Search.new(nightlies(2), each(1, 0, Int.min_value())) fails :bad_rarity
}

test "unless it's told otherwise, a search allows for one crash in 200 runs" {
  expect Search.new(nightlies(2)) == Search.new(nightlies(2), 200)
}

test "trials are kept in order, and counted for each build" {
  var search = Search.new(nightlies(3))
  search.record(2, :crash)
  repeat(edit search, 2, :clean, 2)
  search.record(0, :unusable)

  expect search.history().map(trial => trial.outcome) == [:crash, :clean, :clean, :unusable]
  expect search.runs() == [Runs {}, Runs {}, Runs { crashes: 1, clean: 2 }]
}

test "a trial of a build that isn't there is refused" {
  var search = Search.new(nightlies(3))
  build = each(-1, 3, Int.max_value())
  expect search.record(build, :crash) fails :no_such_build(build)
  expect search.history().is_empty()
}

test "strays can be allowed for, changed and turned off, and no trial is altered" (case: Case) {
  var search = case.search()
  for one_in in [2, 1_000_000, 100] {
    search.set_stray_rarity(one_in)
    expect search.stray_rarity() == one_in and search.history() == case.search().history()
  }

  search.set_stray_rarity(none)
  expect search == case.search()
}

test "a new search doesn't allow for strays" {
  expect Search.new(nightlies(2)).stray_rarity() is none
}

test "strays that are too common or too rare are refused, and the setting stays" {
  var search = Search.new(nightlies(10))
  was: Int? = each(none, 100)
  search.set_stray_rarity(was)
  expect search.set_stray_rarity(each(1, 1_000_001, -5, 0, Int.min_value())) fails :bad_stray_rarity
  expect search.stray_rarity() == was
}

// Generated cases have at most 8 builds and 40 trials.
test "a long search among many builds keeps every trial, and agrees with the model" {
  var rng = random.new(each(1, 2, 3))
  days = List.filled_by(300, _ => rng.below(600)).sorted()
  start = 150 + rng.below(100)
  var search = Search.new(builds_on(days)), model = Model.new(days, 200), trials = List<Trial>()
  for _ in 0..300 {
    build = rng.below(300)
    outcome: Outcome = if build >= start and rng.chance(0.1) { :crash } else { :clean }
    search.record(build, outcome)
    model = model.after(build, outcome)
    trials.push(Trial { build, outcome })
  }

  expect Search.resume(search.save()).history() == trials
  for at, chance in search.chances() {
    expect chance.is_near(model.chance_within(at, at), chance * 1e-9)
  }

  report = search.report(0.95)
  first = (report.last_good else -1) + 1
  expect report.confidence.is_near(model.chance_within(first, 300), 1e-9)
  expect (report.crash_rate else 0.0).is_near(model.mean_rate(), 1e-9)

  next = search.next_trial(List.filled(300, 5.0), 1.0) else panic("every build is usable")
  expect next.bits.is_near(model.expected_bits(next.build, next.max_runs), 1e-9)
  expect next.minutes.is_near(5.0 + model.expected_runs(next.build, next.max_runs), 1e-6)
}

// Histories like this one are on testers' disks, so later versions have to read it.
const saved_history = `{"builds":[{"name":"a","date":"2026-03-01"},{"name":"b","date":"2026-03-04"}],"rarity":50,"trials":[{"build":1,"outcome":"crash"},{"build":0,"outcome":"clean"},{"build":0,"outcome":"unusable"}]}`

test "a saved history is read, and written back the same" {
  search = Search.resume(saved_history)
  expect search.runs() == [Runs { clean: 1 }, Runs { crashes: 1 }]
  expect search.report(0.95).is_settled
  expect search.stray_rarity() is none
  expect search.save() == saved_history
}

fn saved_with_strays(one_in: Str) -> Text {
  saved_history.replace(`"trials"`, `"stray_rarity":` + one_in + `,"trials"`)
}

test "a history that allows for strays is read, and written back the same" {
  one_in = each(2, 100, 1_000_000)
  var search = Search.resume(saved_with_strays("{one_in}"))
  expect search.stray_rarity() == one_in and search.save() == saved_with_strays("{one_in}")

  search.set_stray_rarity(none)
  expect search.save() == saved_history
}

test "a history whose strays are too common or too rare is refused" {
  saved = saved_with_strays(each("1", "1000001", "-5", "0", "2.5"))
  expect Search.resume(saved) fails :unreadable_history(_)
}

test "a resumed search is the one that was saved" (case: Case, one_in: StrayRarity) {
  search = case.search(each(none, one_in))
  expect Search.resume(search.save()) == search
}

test "any name and date survive saving" (build: Build) {
  expect Search.resume(Search.new([build]).save()).builds() == [build]
}

test "a history that was cut short is refused, and not resumed with fewer trials" {
  size = each(0..saved_history.size)
  expect Search.resume(saved_history[..size]) fails :unreadable_history(_)
}

test "a history that no search could have saved is refused" {
  (part, damaged) = each(
    ("clean", "fine"),
    (`"build":1`, `"build":-1`),
    ("03-04", "02-30"),
    (`"rarity":50`, `"rarity":1`),
    (`"trials"`, `"tries"`),
    (`"rarity"`, `"from_a_newer_version":1,"rarity"`),
    (`"name":"b"`, `"name":"b","from_a_newer_version":1`),
    (`"outcome":"clean"`, `"outcome":"clean","from_a_newer_version":1`),
    (`"rarity":50,`, ""),
    (`,"outcome":"clean"`, ""),
    (`"build":1`, `"build":0.5`),
    (`"trials"`, `"trials":[],"trials"`),
    (`"unusable"}]}`, `"unusable"}]}{}`),
  )
  expect Search.resume(saved_history.replace(part, damaged)) fails :unreadable_history(_)

  expect Search.resume(saved_history.cut_text(`,"trials"`).0 + "}") fails :unreadable_history(_)
  expect Search.resume(`{"builds":[],"rarity":50,"trials":[]}`) fails :no_builds
  expect Search.resume(saved_history.replace(`"build":1`, `"build":2`)) fails :no_such_build(2)
  expect Search.resume(saved_history.replace("03-04", "02-04")) fails :out_of_order(1)
  expect Search.resume(saved_history.replace(`"b"`, `"a"`)) fails :repeated_name(1)
}
