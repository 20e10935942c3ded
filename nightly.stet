// Finds the build in which an intermittent crash began. The caller fetches and runs the builds, and
// the library weighs the results.

// A release has to prove that no call panics, in this file or in any code that it reaches.
must not panic

import json { Json }
import ./belief { Rarity, StrayRarity, chances_of, weigh }
import ./builds { Build, can_be_searched, find_problem }
import ./choice { Suggestion, all_plans, best_plan, is_best }
import ./problems { Problem }
import ./range { Report, range_to_first_crash, report_on }
import ./short_range {
  any_is_allowed, any_is_likely_enough, is_as_likely_as_any_start, is_likeliest, likeliest_range,
}
import ./stray_range { is_best_range, range_among_strays }
import ./trials { Outcome, Runs, Trial, all_within, is_usable, runs_by_build, times, usable_builds }

// A search holds only what it was told. Every answer is worked out from that, so none can be stale.
pub type Search {
  builds: List<Build>,
  rarity: Rarity,
  stray_rarity: StrayRarity?,
  trials: List<Trial>,
}
  claim can_be_searched(@builds)
  claim all_within(@trials, @builds.size)

export const default_rarity = 200

// Begins a search among builds that go from oldest to newest. Other calls name a build by its
// position in this list, counting from 0.
//
// The search allows for a crash as rare as one in `rarity` runs, but is overconfident near that
// limit. So pass about four times the runs that you expect between crashes. A larger number makes
// it slower to decide that no build has the fault.
export fn Search.new(builds: [Build], rarity: Int = default_rarity) -> Search fails Problem {
  claim fails == (not can_be_searched(builds) or rarity < 2)
  claim if succeeds {
    result.builds == builds and result.rarity == rarity and result.trials.is_empty()
  }

  claim if succeeds { result.stray_rarity is none }

  if find_problem(builds) is some(problem) { fail problem }
  Search { builds, rarity: Rarity.of(rarity) else fail :bad_rarity, stray_rarity: none, trials: [] }
}

export fn Search.builds(self) -> [Build] { @builds }

// Returns the number of runs for each stray crash, or none if strays aren't allowed for.
export fn Search.stray_rarity(self) -> Int? { @stray_rarity }

// Allows for a stray crash in one run in `one_in`, which is from 2 to 1,000,000, of any build. With
// none, every crash is taken to be the fault's. Either way, it applies to the earlier trials too.
export fn Search.set_stray_rarity(edit self, one_in: Int?) fails Problem {
  claim fails == (one_in is some(runs) and not 2 <= runs <= 1_000_000)
  claim @stray_rarity() == if succeeds { one_in } else { (old self).stray_rarity() }
  claim @builds == old @builds and @rarity == old @rarity and @trials == old @trials

  @stray_rarity = if one_in is some(runs) {
    StrayRarity.of(runs) else fail :bad_stray_rarity
  } else {
    none
  }
}

// Returns every trial, in the order that they were recorded.
export fn Search.history(self) -> [Trial] { @trials }

// Records a trial of any build, whether or not it was the one suggested.
export fn Search.record(edit self, build: Int, outcome: Outcome) fails Problem {
  claim succeeds == (0 <= build < @builds.size)
  claim @builds == old @builds and @rarity == old @rarity and @stray_rarity == old @stray_rarity
  claim @trials == if succeeds { old @trials + [Trial { build, outcome }] } else { old @trials }

  if not 0 <= build < @builds.size { fail :no_such_build(build) }
  @trials.push(Trial { build, outcome })
}

// Returns how often each build has crashed and run clean.
export fn Search.runs(self) -> List<Runs> {
  claim result.size == @builds.size
  claim every build, runs in result {
    runs.crashes == times(@trials, build, :crash) and runs.clean == times(@trials, build, :clean)
  }

  runs_by_build(@trials, @builds.size)
}

// Returns, for each build, the chance that it's the first to have the fault. The oldest build's
// includes the chance that the fault is older still. One more number, at the end, is the chance
// that no build has it.
export fn Search.chances(self) -> List<F64> {
  claim result.size == @builds.size + 1

  // A start is ruled out if an older build has crashed and that can't be a stray, and by nothing
  // else.
  claim every start, chance in result {
    if @stray_rarity is none
        and @trials.any(trial => trial.outcome == :crash and trial.build < start) {
      chance == 0.0
    } else {
      chance > 0.0
    }
  }

  chances_of(weigh(@builds, @runs(), @rarity, @stray_rarity))
}

// Returns the narrowest range of builds in which the fault began, with at least this confidence,
// such as 0.95. The search is over once the report says that it's settled.
export fn Search.report(self, confidence: F64) -> Report fails Problem {
  claim succeeds == (0.0 < confidence < 1.0)
  claim if succeeds { result.confidence >= confidence }
  claim if succeeds {
    range = result.range(@builds.size)
    if @stray_rarity is none {
      range.is_narrowest(@chances(), @runs(), confidence)
    } else {
      is_best_range(range, @chances(), @runs(), confidence)
    }
  }

  claim if succeeds {
    @has_runs_for_ends(result) and @keeps_builds_together(result)
  }

  claim if succeeds { @agrees_with_ends(result) }

  if not 0.0 < confidence < 1.0 { fail :bad_confidence }
  runs = @runs()
  starts = weigh(@builds, runs, @rarity, @stray_rarity)
  range = match @stray_rarity {
    none => range_to_first_crash(chances_of(starts), runs, confidence)
    some(one_in) => range_among_strays(chances_of(starts), runs, one_in, confidence)
  }

  report_on(range, starts, usable_builds(@trials, @builds.size), @trials)
}

// Returns the likeliest range of at most `max_starts` starts. It may be unlikely all the same, and
// settled long before the search is over. Its ends need the same runs as those of `report`. The
// call is refused if no range that's short enough has them, or if a single start is likelier than
// it.
export fn Search.report_likeliest(self, max_starts: Int) -> Report fails Problem {
  claim succeeds == any_is_likely_enough(@chances(), @runs(), @stray_rarity, max_starts)
  claim (succeeds or fails :unlikely_range(_)) == any_is_allowed(@runs(), @stray_rarity, max_starts)
  claim if max_starts > @builds.size { succeeds }
  claim if succeeds {
    1 <= (result.first_bad else @builds.size) - (result.last_good else -1) <= max_starts
  }

  claim if succeeds {
    range = result.range(@builds.size)
    is_likeliest(range, @chances(), @runs(), @stray_rarity, max_starts)
  }

  // Nobody would do better by guessing one start.
  claim if succeeds {
    range = result.range(@builds.size)
    is_as_likely_as_any_start(range.first, range.last, @chances())
  }

  claim if succeeds {
    @has_runs_for_ends(result) and @keeps_builds_together(result)
  }

  claim if succeeds { @agrees_with_ends(result) }

  if max_starts < 1 { fail :bad_size }
  runs = @runs()
  starts = weigh(@builds, runs, @rarity, @stray_rarity)
  range = likeliest_range(chances_of(starts), runs, @stray_rarity, max_starts)
  report_on(range, starts, usable_builds(@trials, @builds.size), @trials)
}

// This and the next two hold of every report, whether it's asked for by confidence or by size.
spec fn Search.has_runs_for_ends(self, report: Report) -> Bool {
  (good, bad) = (report.last_good else -1, report.first_bad else @builds.size)

  // The range begins after a build that ran clean. No build is cleared by one clean run, or if it's
  // as new as the first bad one.
  is_good_backed_up = report.last_good is none
    or (good < bad
      and times(@trials, good, :clean) >= 1
      and (times(@trials, good, :clean) >= 2
        or any newer in good + 1..bad { times(@trials, newer, :clean) >= 1 }))

  // It ends at a build that has crashed. Without strays, that's the oldest crash. With them, one
  // crash alone blames no build.
  is_bad_backed_up = (report.first_bad is none or times(@trials, bad, :crash) >= 1)
    and if @stray_rarity is none {
      every build in 0..bad { times(@trials, build, :crash) == 0 }
    } else {
      report.first_bad is none
        or times(@trials, bad, :crash) >= 2
        or any older in good + 1..bad { times(@trials, older, :crash) >= 1 }
    }

  is_good_backed_up and is_bad_backed_up
}

// A build that has never run is never told apart from the next one.
spec fn Search.keeps_builds_together(self, report: Report) -> Bool {
  every build in 0..@builds.size {
    if times(@trials, build, :crash) + times(@trials, build, :clean) == 0 {
      report.includes(build) == report.includes(build + 1)
    }
  }
}

spec fn Search.agrees_with_ends(self, report: Report) -> Bool {
  (good, bad) = (report.last_good else -1, report.first_bad else @builds.size)

  // The strays are the crashes of the builds that it clears.
  report.strays == @trials.count(trial => trial.outcome == :crash and trial.build <= good)
    and (@stray_rarity is not none or report.strays == 0)
    // There's a crash rate exactly when there's a first bad build.
    and (report.crash_rate is none) == (report.first_bad is none)
    and not (report.crash_rate is some(rate) and rate > 0.95)
    // It's settled when there's nothing left to try between the ends.
    and report.is_settled == every build in good + 1..bad { not is_usable(@trials, build) }
}

// Suggests the trial with the most expected information per minute, or none if no build is usable.
// `fetch_minutes` has a quote for each build, which is 0 for one that's at hand. `run_minutes` is
// how long one run takes.
export fn Search.next_trial(self, fetch_minutes: [F64], run_minutes: F64) -> Suggestion?
    fails Problem {
  claim succeeds
    == (fetch_minutes.size == @builds.size
      and 0.0 < run_minutes < F64.infinity()
      and every minutes in fetch_minutes { 0.0 <= minutes < F64.infinity() })

  claim if succeeds {
    (result is none) == every build in 0..@builds.size { not is_usable(@trials, build) }
  }

  claim if succeeds and result is some(next) {
    next.build < @builds.size and is_usable(@trials, next.build)
  }

  // No plan for a usable build beats the suggested one.
  claim if succeeds and result is some(next) {
    starts = weigh(@builds, @runs(), @rarity, @stray_rarity)
    plans = all_plans(starts, @rarity, @stray_rarity, fetch_minutes, run_minutes)
    any plan in plans {
      identical(plan.suggestion, next)
        and is_best(plan, plans, usable_builds(@trials, @builds.size))
    }
  }

  if fetch_minutes.size != @builds.size { fail :wrong_quote_count }
  if fetch_minutes.find_where(minutes => not 0.0 <= minutes < F64.infinity()) is some(build) {
    fail :bad_quote(build)
  }

  if not 0.0 < run_minutes < F64.infinity() { fail :bad_run_time }

  starts = weigh(@builds, @runs(), @rarity, @stray_rarity)
  plans = all_plans(starts, @rarity, @stray_rarity, fetch_minutes, run_minutes)
  best_plan(plans, usable_builds(@trials, @builds.size))?.suggestion
}

data History is Json {
  builds: List<Build>,
  rarity: Rarity,
  stray_rarity: StrayRarity?,
  trials: List<Trial>,
}

spec fn Search.as_history(self) -> History {
  History { builds: @builds, rarity: @rarity, stray_rarity: @stray_rarity, trials: @trials }
}

// Returns the builds, the settings and every trial as JSON, for the caller to give to `resume`.
export fn Search.save(self) -> Text {
  claim json.spells(result, @as_history())

  json.encode(History {
    builds: @builds,
    rarity: @rarity,
    stray_rarity: @stray_rarity,
    trials: @trials,
  })
}

// Carries on with a search that was saved. It keeps the builds that it was begun with.
export fn Search.resume(saved: [u8]) -> Search fails Problem {
  history = json.decode_saved<History>(saved) catch e { fail :unreadable_history("{e}") }
  if find_problem(history.builds) is some(problem) { fail problem }
  if history.trials.first_where(trial => trial.build >= history.builds.size) is some(trial) {
    fail :no_such_build(trial.build)
  }

  Search {
    builds: history.builds,
    rarity: history.rarity,
    stray_rarity: history.stray_rarity,
    trials: history.trials,
  }
}
