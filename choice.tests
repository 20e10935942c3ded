import random
import ./model { Model }
import ./nightly { Search }
import ./samples { Case, Trials, builds_on, nightlies, repeat, searched }

// The crash is frequent, and began in one of builds 1 to 8.
fn crashing_every_time() -> Search {
  var search = Search.new(nightlies(9))
  repeat(edit search, 8, :crash, 30)
  repeat(edit search, 0, :clean, 10)
  search
}

fn quotes(at_hand: [Int], minutes: F64) -> List<F64> {
  List.filled_by(9, build => if at_hand.has(build) { 0.0 } else { minutes })
}

test "a frequent crash is bisected" {
  expect crashing_every_time().next_trial(quotes([], 5.0), 1.0)?.build == 4
}

test "a build at hand is preferred only while fetching is slow" {
  expect crashing_every_time().next_trial(quotes([2], 5.0), 1.0)?.build == 2
  expect crashing_every_time().next_trial(quotes([2], 0.1), 1.0)?.build == 4
}

test "a build at hand that has nothing more to tell is passed over" {
  expect crashing_every_time().next_trial(quotes([0, 8], 600.0), 1.0)?.build == 4
}

test "an unusable build isn't suggested, until it has run" {
  var search = crashing_every_time()
  for build in 0..9 { search.record(build, :unusable) }
  expect search.next_trial(quotes([], 5.0), 1.0) is none

  search.record(6, :clean)
  expect search.next_trial(quotes([], 5.0), 1.0)?.build == 6
}

test "a tie goes to the shorter plan, and then to the older build" {
  // The oldest build has crashed, so the start is known and every plan is worth nothing.
  var search = Search.new(nightlies(9))
  search.record(0, :crash)
  oldest = each(0..9)
  for build in 0..oldest { search.record(build, :unusable) }

  next = search.next_trial(quotes([8], 5.0), 1.0) else panic("a build is usable")
  expect next.build == oldest and next.max_runs == 1
}

test "a tie between plans that do teach something goes to the shorter" {
  // Beside the fetch the runs cost nothing, and 16 of them are as sure to crash as any more.
  var search = Search.new(nightlies(2))
  repeat(edit search, 1, :crash, 1000)
  expect search.next_trial([1e30, 1e30], 1.0)?.max_runs == 16
}

test "costs that make no sense are refused" {
  search = crashing_every_time()
  expect search.next_trial([1.0], 1.0) fails :wrong_quote_count
  bad = each(-1.0, F64.nan(), F64.infinity())
  expect search.next_trial(quotes([0, 1], bad), 1.0) fails :bad_quote(2)
  expect search.next_trial(quotes([], 1.0), bad) fails :bad_run_time
  expect search.next_trial(quotes([], 1.0), 0.0) fails :bad_run_time
}

test "the unit of time doesn't change the suggestion" {
  unit = each(5e-324, 1e-310, 1e-100, 1e100, 1e308, F64.max_value())
  fetch = each(0.0, 1.0)
  search = Search.new(nightlies(4))
  usual = search.next_trial([fetch; 4], 1.0) else panic("every build is usable")
  next = search.next_trial([fetch * unit; 4], unit) else panic("every build is usable")

  expect usual.build == 1
  expect next == Suggestion { ..usual, minutes: next.minutes }
  expected = min(usual.minutes * unit, F64.max_value())
  expect 0.0 < next.minutes < F64.infinity() and next.minutes.is_near(expected, expected * 1e-9)
}

test "a time that's too long for a float is given as the longest that there is" {
  expect crashing_every_time().next_trial(quotes([], 1e308), 1e308)?.minutes == F64.max_value()
}

test "one enormous quote doesn't hide the differences among the rest" {
  var fetch_minutes = quotes([], 5e-300)
  fetch_minutes[each(0, 1, 7)] = F64.max_value()
  expect crashing_every_time().next_trial(fetch_minutes, 1e-300)?.build == 4
}

test "a build with nothing to tell is passed over, however cheap it is to run" {
  // It's sure to have the fault, and its rate says nothing about builds that have never run.
  count = each(3, 9, 60, 1000)
  var search = Search.new(nightlies(count))
  repeat(edit search, count - 1, :crash, each(1, 30))

  fetch_minutes = List.filled(count - 1, 5.0) + [0.0]
  expect search.next_trial(fetch_minutes, each(1e-18, 1e-310))?.build != count - 1
}

test "a build whose chance is too small for a float is passed over too" {
  var search = crashing_every_time()
  repeat(edit search, 8, :crash, 5000)
  repeat(edit search, 0, :clean, 5000)
  expect search.chances()[0] == F64.smallest_normal()
  expect search.next_trial(quotes([0], 1e100), 1e-300)?.build != 0
}

test "a caller who wants nearly certain confidence is still sent to the right build" {
  var search = crashing_every_time()
  repeat(edit search, 7, :clean, each(20, 200))
  expect search.next_trial(quotes([], 5.0), 1.0)?.build == 7
}

test "a little real information isn't taken for rounding" {
  // The dates make build 1 two million times as suspect as build 2, and only it can tell them
  // apart.
  days = [0, 2_000_000, 2_000_000]
  var search = Search.new(builds_on(days))
  search.record(2, :crash)
  search.record(0, :unusable)

  next = search.next_trial([5.0, 5.0, 0.0], 1.0) else panic("a build is usable")
  expected = Model.new(days, 200).after(2, :crash).expected_bits(1, next.max_runs)
  expect next.build == 1 and next.bits.is_near(expected, expected * 1e-6)
}

test "when nothing can be learned, the oldest usable build is suggested for one run" {
  var search = Search.new(nightlies(9))
  repeat(edit search, 5, :crash, 3)
  oldest = each(5..9)
  for build in 0..oldest { search.record(build, :unusable) }

  next = search.next_trial(quotes([8], 5.0), 1.0) else panic("a build is usable")
  expect next.build == oldest and next.max_runs == 1 and next.bits == 0.0
}

// Costs of every size, from the smallest float to the largest, in any mixture.
data AnyCost { digits: u8, power_of_two: PowerOfTwo }
type PowerOfTwo = Int where -1074 <= it <= 1015

fn AnyCost.minutes(self) -> F64 { F64(@digits).ldexp(@power_of_two) }

test "scaling every cost alike leaves the suggestion as good" (
  case: Case,
  costs: [u8; 8],
  run: u8,
  scale: PowerOfTwo,
) {
  search = case.search()
  fetch_minutes = List.filled_by(search.builds().size, build => F64(costs[build]))
  run_minutes = F64(run) + 1.0
  usual = search.next_trial(fetch_minutes, run_minutes) else return

  scaled = fetch_minutes.map(minutes => minutes.ldexp(scale))
  next = search.next_trial(scaled, run_minutes.ldexp(scale)) else panic("a build is usable")
  runs = case.model().expected_runs(next.build, next.max_runs)
  best = usual.bits / usual.minutes
  expect (next.bits / (fetch_minutes[next.build] + runs * run_minutes)).is_near(best, best * 1e-9)
}

test "costs of any size get the model's best plan, with finite figures" (
  case: Case,
  costs: [AnyCost; 8],
  run: AnyCost,
  one_in: StrayRarity,
) {
  strays: StrayRarity? = each(none, one_in)
  search = case.search(strays)
  model = case.model(strays)
  fetch_minutes = List.filled_by(search.builds().size, build => costs[build].minutes())
  run_minutes = max(run.minutes(), 5e-324)
  next = search.next_trial(fetch_minutes, run_minutes) else return
  expect next.bits.is_near(model.expected_bits(next.build, next.max_runs), 1e-11)
  expect fetch_minutes[next.build] <= next.minutes and 0.0 < next.minutes < F64.infinity()

  time = model.log_of_minutes(next.build, next.max_runs, fetch_minutes[next.build], run_minutes)
  for build in usable_in(search) {
    for max_runs in run_limits(case.rarity) {
      // Any less than this may be the model's own rounding.
      bits = model.expected_bits(build, max_runs)
      if bits < 1e-7 { continue }

      other_time = model.log_of_minutes(build, max_runs, fetch_minutes[build], run_minutes)
      expect bits.ln() - other_time <= next.bits.ln() - time + 1e-6
    }
  }
}

fn usable_in(search: Search) -> List<Int> {
  List.filled_by(search.builds().size, build => build).filter(build => {
    search.history().last_where(trial => trial.build == build)?.outcome != :unusable
  })
}

fn run_limits(rarity: Int) -> List<Int> {
  List.filled_by(63, power => 1 << power).filter(limit => limit <= rarity)
}

test "by the model, no usable build teaches more per minute" (
  case: Case,
  costs: [u8; 8],
  run: u8,
  one_in: StrayRarity,
) {
  strays: StrayRarity? = each(none, one_in)
  search = case.search(strays)
  model = case.model(strays)
  fetch_minutes = List.filled_by(search.builds().size, build => F64(costs[build]))
  run_minutes = F64(run) + 0.5
  usable = usable_in(search)

  suggestion = search.next_trial(fetch_minutes, run_minutes)
  expect (suggestion is none) == usable.is_empty()
  next = suggestion else return
  expect usable.has(next.build)
  expect next.bits.is_near(model.expected_bits(next.build, next.max_runs), 1e-9)
  runs = model.expected_runs(next.build, next.max_runs)
  expect next.minutes.is_near(fetch_minutes[next.build] + runs * run_minutes, 1e-6)
  for build in usable {
    for max_runs in run_limits(case.rarity) {
      minutes = fetch_minutes[build] + model.expected_runs(build, max_runs) * run_minutes
      expect model.expected_bits(build, max_runs) / minutes <= next.bits / next.minutes + 1e-9
    }
  }
}

test "a build whose one crash may be a stray is run again" {
  var search = searched(10, [(1, 1, 0), (9, 10, 30)], stray_rarity: 100)
  fetch_minutes = List.filled_by(10, build => if build is 1 | 9 { 0.0 } else { 8.0 })
  next = search.next_trial(fetch_minutes, 1.0) else panic("every build is usable")
  expect next.build == 1 and next.max_runs == 8
  expect next.bits.to_fixed(4) == "0.2849" and next.minutes.to_fixed(3) == "4.163"

  search.set_stray_rarity(none)
  trusting = search.next_trial(fetch_minutes, 1.0) else panic("every build is usable")
  expect trusting.build == 0 and trusting.max_runs == 8
}

test "with strays, a build that's surely good or surely bad is passed over, however cheap" {
  count = each(3, 9, 1000)
  one_in = each(2, 100, 1_000_000)
  search = searched(count, [(0, 0, 500), (count - 1, 500, 0)], stray_rarity: one_in)

  fetch_minutes = [0.0] + List.filled(count - 2, 5.0) + [0.0]
  next = search.next_trial(fetch_minutes, each(1e-18, 1e-310)) else panic("every build is usable")
  expect 0 < next.build < count - 1
}

test "a plan can be as long as a very rare crash takes" {
  var search = Search.new(nightlies(2), 1_000_000)
  repeat(edit search, 1, :clean, 50_000)
  search.record(1, :crash)

  next = search.next_trial([1e6, 1e6], 1.0) else panic("both builds are usable")
  expect next.build == 0 and next.max_runs > 50_000
}

// When one run had to pay for a whole fetch, this took over 2,000 trials. It takes about 250.
test "a fetch is paid for by all the runs that it allows" {
  var search = Search.new(builds_on([0, 0, 0, 246, 248]), 436), rng = random.new(0)
  repeat(edit search, 4, :clean, 17)
  search.record(4, :crash)

  var fetch_minutes: List<F64> = [0.0, 0.0, 0.0, 0.0, 14.0]
  follow(edit search, edit fetch_minutes, 4, edit rng, 400)
  expect search.report(0.95).last_good == 3
}

test "a crash that looks very rare is settled without a very slow fetch" {
  var search = Search.new(builds_on([0, 21, 21]), 851), rng = random.new(0)
  repeat(edit search, 2, :clean, 25)
  search.record(2, :crash)

  var fetch_minutes: List<F64> = [0.0, 0.0, 228.0]
  follow(edit search, edit fetch_minutes, 2, edit rng, 2100)
  expect search.report(0.95).last_good == 1
}

// Follows the suggestions until the range is settled. The fault crashes half of the time.
fn follow(
  edit search: Search,
  edit fetch_minutes: [F64],
  start: Int,
  edit rng: random.Rng,
  max_trials: Int,
) {
  for _ in 0..max_trials {
    if search.report(0.95).is_settled { return }
    next = search.next_trial(fetch_minutes, 1.0) else panic("an unsettled range has a usable build")
    fetch_minutes[next.build] = 0.0
    search.record(next.build, if next.build >= start and rng.chance(0.5) { :crash } else { :clean })
  }
}

// These keep a whole search short enough for a test.
type ShortGaps = List<u8> where it.size <= 7
type SmallRarity = Int where 2 <= it <= 1000

// The generated trials are an earlier tester's, and may be unlucky or leave builds unusable.
test "following the suggestions always settles the range" (
  gaps: ShortGaps,
  rarity: SmallRarity,
  trials: Trials,
  costs: [u8; 8],
  pick: u8,
  seed: u64,
) {
  case = Case { gaps: gaps.map(gap => Int(gap)), rarity, trials }
  var search = case.search(), rng = random.new(seed)
  var fetch_minutes = List.filled_by(search.builds().size, build => F64(costs[build]))
  start = min(case.build(pick), search.report(0.95).first_bad else Int.max_value())

  // With no usable build that has the fault, it takes too many clean runs to show that.
  search.record(fetch_minutes.size - 1, :crash)

  // The dates can favor a wrong build by 2,000 to 1. If the crash looks as rare as is allowed for,
  // turning that into 1 to 20 takes about 11 clean runs for each unit of rarity.
  follow(edit search, edit fetch_minutes, start, edit rng, 1000 + 20 * case.rarity)
  expect search.report(0.95).is_settled
}
