import ./nightly { Search }
import ./samples { Case, nightlies, repeat }

// The crash is frequent, and began in one of builds 1 to 8.
fn bracketed() -> Search {
  var search = Search.new(nightlies(9))
  repeat(edit search, 8, :crash, 30)
  repeat(edit search, 0, :clean, 10)
  search
}

fn quotes(at_hand: [Int], minutes: F64) -> List<F64> {
  List.filled_by(9, build => if at_hand.has(build) { 0.0 } else { minutes })
}

test "a frequent crash is bisected" {
  expect bracketed().next_trial(quotes([], 5.0), 1.0)?.build == 4
}

test "a build at hand is preferred only while fetching is slow" {
  expect bracketed().next_trial(quotes([2], 5.0), 1.0)?.build == 2
  expect bracketed().next_trial(quotes([2], 0.1), 1.0)?.build == 4
}

test "a build at hand that has nothing more to tell is passed over" {
  expect bracketed().next_trial(quotes([0, 8], 600.0), 1.0)?.build == 4
}

test "an unusable build isn't suggested, until it has run" {
  var search = bracketed()
  for build in 0..9 { search.record(build, :unusable) }
  expect search.next_trial(quotes([], 5.0), 1.0) is none

  search.record(6, :clean)
  expect search.next_trial(quotes([], 5.0), 1.0)?.build == 6
}

test "costs that make no sense are refused" {
  search = bracketed()
  expect search.next_trial([1.0], 1.0) fails :wrong_quote_count
  bad = each(-1.0, F64.nan(), F64.infinity())
  expect search.next_trial(quotes([0, 1], bad), 1.0) fails :bad_quote(2)
  expect search.next_trial(quotes([], 1.0), bad) fails :bad_run_time
  expect search.next_trial(quotes([], 1.0), 0.0) fails :bad_run_time
}

test "by the model, no usable build teaches more per minute" (case: Case, costs: [u8; 8], run: u8) {
  search = case.search()
  model = case.model()
  fetch_minutes = List.filled_by(search.builds().size, build => F64(costs[build]))
  run_minutes = F64(run) + 0.5
  usable = List.filled_by(fetch_minutes.size, build => build).filter(build => {
    search.history().last_where(trial => trial.build == build)?.outcome != :unusable
  })

  suggestion = search.next_trial(fetch_minutes, run_minutes)
  expect (suggestion is none) == usable.is_empty()
  next = suggestion else return
  expect usable.has(next.build)
  expect next.bits.is_near(model.expected_bits(next.build), 1e-9)
  expect next.minutes == fetch_minutes[next.build] + run_minutes
  for build in usable {
    expect model.expected_bits(build) / (fetch_minutes[build] + run_minutes)
      <= next.bits / next.minutes + 1e-9
  }
}
