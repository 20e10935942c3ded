import ./samples { Case, builds_on, nightlies, repeat }

test "a search needs builds, from oldest to newest, each with its own name" {
  expect Search.new([]) fails :no_builds
  expect Search.new(builds_on([0, 2, 1])) fails :out_of_order(2)
  expect Search.new(nightlies(2) + builds_on([5])) fails :repeated_name(2)
  expect Search.new(builds_on([0, 0, 9])).builds() == builds_on([0, 0, 9])
}

test "a name or a date is checked against the right builds, wherever they are" {
  later = each(1..5)
  var renamed = nightlies(5), backdated = builds_on([1, 3, 5, 7, 9])
  renamed[later].name = "build {each(0..later)}"
  expect Search.new(renamed) fails :repeated_name(later)

  backdated[later].date = backdated[later - 1].date.plus_days(-1) else panic("it's on the calendar")
  expect Search.new(backdated) fails :out_of_order(later)
}

test "the rarest crash has to be intermittent" {
  expect Search.new(nightlies(2), each(1, 0, Int.min_value())) fails :bad_rarity
}

test "trials are kept in order, and counted for each build" {
  var search = Search.new(nightlies(3))
  search.record(2, :crash)
  repeat(edit search, 2, :clean, 2)
  search.record(0, :unusable)

  expect search.history().map(trial => trial.outcome) == [:crash, :clean, :clean, :unusable]
  expect search.runs() == [Runs {}, Runs {}, Runs { crashes: 1, clean: 2 }]
}

test "a trial of a build that isn't there is refused" {
  var search = Search.new(nightlies(3))
  build = each(-1, 3, Int.max_value())
  expect search.record(build, :crash) fails :no_such_build(build)
  expect search.history().is_empty()
}

// Histories like this one are on testers' disks, so later versions have to read it.
const saved_history = `{"builds":[{"name":"a","date":"2026-03-01"},{"name":"b","date":"2026-03-04"}],"rarity":50,"trials":[{"build":1,"outcome":"crash"},{"build":0,"outcome":"clean"},{"build":0,"outcome":"unusable"}]}`

test "a saved history is read, and written back the same" {
  search = Search.resume(saved_history)
  expect search.runs() == [Runs { clean: 1 }, Runs { crashes: 1 }]
  expect search.report(0.95).is_settled
  expect search.save() == saved_history
}

test "a resumed search is the one that was saved" (case: Case) {
  expect Search.resume(case.search().save()) == case.search()
}

test "any name and date survive saving" (build: Build) {
  expect Search.resume(Search.new([build]).save()).builds() == [build]
}

test "a history that was cut short is refused, and not resumed with fewer trials" {
  size = each(0..saved_history.size)
  expect Search.resume(saved_history[..size]) fails :unreadable_history(_)
}

test "a history that no search could have saved is refused" {
  (part, damaged) = each(
    ("clean", "fine"),
    (`"build":1`, `"build":-1`),
    ("03-04", "02-30"),
    (`"rarity":50`, `"rarity":1`),
    (`"trials"`, `"tries"`),
    (`"rarity"`, `"from_a_newer_version":1,"rarity"`),
    (`"name":"b"`, `"name":"b","from_a_newer_version":1`),
    (`"outcome":"clean"`, `"outcome":"clean","from_a_newer_version":1`),
    (`"rarity":50,`, ""),
    (`,"outcome":"clean"`, ""),
    (`"build":1`, `"build":0.5`),
    (`"trials"`, `"trials":[],"trials"`),
    (`"unusable"}]}`, `"unusable"}]}{}`),
  )
  expect Search.resume(saved_history.replace(part, damaged)) fails :unreadable_history(_)

  expect Search.resume(saved_history.cut_text(`,"trials"`).0 + "}") fails :unreadable_history(_)
  expect Search.resume(`{"builds":[],"rarity":50,"trials":[]}`) fails :no_builds
  expect Search.resume(saved_history.replace(`"build":1`, `"build":2`)) fails :no_such_build(2)
  expect Search.resume(saved_history.replace("03-04", "02-04")) fails :out_of_order(1)
  expect Search.resume(saved_history.replace(`"b"`, `"a"`)) fails :repeated_name(1)
}
