import ./samples { builds_on, nightlies, repeat }

test "a search needs builds, from oldest to newest, each with its own name" {
  expect Search.new([]) fails :no_builds
  expect Search.new(builds_on([0, 2, 1])) fails :out_of_order(2)
  expect Search.new(nightlies(2) + builds_on([5])) fails :repeated_name(2)
  expect Search.new(builds_on([0, 0, 9])).builds() == builds_on([0, 0, 9])
}

test "the rarest crash has to be intermittent" {
  expect Search.new(nightlies(2), each(1, 0, Int.min_value())) fails :bad_rarity
}

test "trials are kept in order, and counted for each build" {
  var search = Search.new(nightlies(3))
  search.record(2, :crash)
  repeat(edit search, 2, :clean, 2)
  search.record(0, :unusable)

  expect search.history().map(trial => trial.outcome) == [:crash, :clean, :clean, :unusable]
  expect search.runs() == [Runs {}, Runs {}, Runs { crashes: 1, clean: 2 }]
}

test "a trial of a build that isn't there is refused" {
  var search = Search.new(nightlies(3))
  build = each(-1, 3, Int.max_value())
  expect search.record(build, :crash) fails :no_such_build(build)
  expect search.history().is_empty()
}
