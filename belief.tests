import ./nightly { Search }
import ./samples { Case, Trials, builds_on, nightlies, repeat, searched }

test "the chances are those of a plain table of starts and rates" (
  case: Case,
  one_in: StrayRarity,
) {
  strays: StrayRarity? = each(none, one_in)
  model = case.model(strays)
  for start, chance in case.search(strays).chances() {
    expected = model.chance_within(start, start)
    expect (chance - expected).abs() <= expected * 1e-9
  }
}

test "a build that follows a gap has more changes in it, and so is more suspect" {
  chances = Search.new(builds_on([0, 1, 1, 9])).chances()
  expect chances.map(chance => chance * 16.0) == [3.0, 1.0, 1.0, 8.0, 3.0]
}

type BuildCount = Int where 1 <= it <= 60
type Spacing = Int where 1 <= it <= 40_000

test "evenly spaced builds have the chances of nightlies, whatever their spacing" (
  count: BuildCount,
  spacing: Spacing,
  trials: Trials,
) {
  var spaced = Search.new(builds_on(List.filled_by(count, at => at * spacing)))
  var daily = Search.new(nightlies(count))
  for trial in trials {
    spaced.record(Int(trial.pick) % count, trial.outcome)
    daily.record(Int(trial.pick) % count, trial.outcome)
  }

  expected = daily.chances()
  for start, chance in spaced.chances() { expect chance.is_near(expected[start], chance * 1e-9) }
}

// It has its own changes and all the earlier ones, so it can't have the fewest.
test "whatever the dates, the oldest build doesn't begin as the least suspect" (case: Case) {
  count = case.days().size
  chances = Search.new(builds_on(case.days())).chances()
  expect count == 1 or chances[1..count].any(chance => chance <= chances[0])
}

test "a clean run counts against a build by at most 20 to 1" (
  case: Case,
  pick: u8,
  one_in: StrayRarity,
) {
  var search = case.search(each(none, one_in))
  before = search.chances()
  search.record(case.build(pick), :clean)
  for start, chance in search.chances() { expect chance >= before[start] / 20.000001 }
}

test "a clean run counts for more when the crash is known to be frequent" {
  var frequent = Search.new(nightlies(2)), rare = Search.new(nightlies(2))
  repeat(edit frequent, 1, :crash, 10)
  repeat(edit rare, 1, :crash, 10)
  repeat(edit rare, 1, :clean, 490)
  frequent.record(0, :clean)
  rare.record(0, :clean)

  expect 0.05 < frequent.chances()[0] < 0.08
  expect rare.chances()[0].is_near(0.98 / 1.98, 0.001)
}

test "clean runs clear a build only as far as the rarest crash allows" {
  // A crash that's one in 1,000 would almost surely have shown by now, and a rarer one might not.
  (rarity, low, high) = each((1000, 0.0, 1e-6), (10_000, 0.005, 0.02), (1_000_000, 0.2, 0.3))
  var search = Search.new(nightlies(1), rarity)
  repeat(edit search, 0, :clean, 20_000)
  expect low < search.chances()[0] < high
}

test "an unusable build changes no chance" (case: Case, pick: u8, one_in: StrayRarity) {
  var search = case.search(each(none, one_in))
  before = search.chances()
  search.record(case.build(pick), :unusable)
  expect search.chances() == before
}

test "a build that thousands of clean runs spoke for is blamed as soon as it crashes" {
  var search = Search.new(nightlies(3), each(2, 200, Int.max_value()))
  repeat(edit search, 2, :crash, 5000)
  repeat(edit search, 0, :clean, 5000)
  expect 0.0 < search.chances()[0] < 1e-300

  search.record(0, :crash)
  expect search.chances() == [1.0, 0.0, 0.0, 0.0]
}

test "one crash may be a stray, so it may still be that no build has the fault" {
  chances = searched(2, [(1, 1, 0)], stray_rarity: 100).chances()
  expect chances.map(chance => chance.to_fixed(4)) == ["0.4876", "0.4876", "0.0247"]
}

test "a crash counts against a start by at most the strays' rarity" (
  case: Case,
  pick: u8,
  one_in: StrayRarity,
) {
  var search = case.search(one_in)
  before = search.chances()
  search.record(case.build(pick), :crash)
  for start, chance in search.chances() { expect chance >= before[start] / F64(one_in) }
}

test "with strays, thousands of crashes rule out no start, and overflow no chance" {
  one_in = each(2, 100, 1_000_000)
  search = searched(4, [(0, 0, 5000), (1, 5000, 0), (3, 5000, 0)], stray_rarity: one_in)
  tiny = F64.smallest_normal()
  expect search.chances() == [tiny, 1.0, tiny, tiny, tiny]
}
