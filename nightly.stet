// Finds the build in which an intermittent crash began. The caller fetches and runs the builds, and
// the library weighs the results.

import ./belief { Rarity, weigh }
import ./builds { Build, find_problem }
import ./problems { Problem }
import ./trials { Outcome, Runs, Trial, all_within, runs_by_build, times }

// A search holds only what it was told. Every answer is worked out from that, so none can be stale.
pub type Search { builds: List<Build>, rarity: Rarity, trials: List<Trial> }
  claim find_problem(@builds) is none
  claim all_within(@trials, @builds.size)

export const default_rarity = 200

// Begins a search among builds that go from oldest to newest. Other calls name a build by its
// position in this list, counting from 0.
//
// The search allows for a crash as rare as one in `rarity` runs. A larger number makes it slower to
// decide that no build has the fault, and one that's too small makes it overconfident.
export fn Search.new(builds: [Build], rarity: Int = default_rarity) -> Search fails Problem {
  claim fails == (find_problem(builds) is not none or rarity < 2)
  claim if succeeds {
    result.builds == builds and result.rarity == rarity and result.trials.is_empty()
  }

  if find_problem(builds) is some(problem) { fail problem }
  Search { builds, rarity: Rarity.of(rarity) else fail :bad_rarity, trials: [] }
}

export fn Search.builds(self) -> [Build] { @builds }

// Returns every trial, in the order that they were recorded.
export fn Search.history(self) -> [Trial] { @trials }

// Records a trial of any build, whether or not it was the one suggested.
export fn Search.record(edit self, build: Int, outcome: Outcome) fails Problem {
  claim succeeds == (0 <= build < @builds.size)
  claim @builds == old @builds and @rarity == old @rarity
  claim @trials == if succeeds { old @trials + [Trial { build, outcome }] } else { old @trials }

  if not 0 <= build < @builds.size { fail :no_such_build(build) }
  @trials.push(Trial { build, outcome })
}

// Returns how often each build has crashed and run clean.
export fn Search.runs(self) -> List<Runs> {
  claim result.size == @builds.size
  claim every build, runs in result {
    runs.crashes == times(@trials, build, :crash) and runs.clean == times(@trials, build, :clean)
  }

  runs_by_build(@trials, @builds.size)
}

// Returns, for each build, the chance that it's the first to have the fault. The oldest build's
// includes the chance that the fault is older still. One more number, at the end, is the chance
// that no build has it.
export fn Search.chances(self) -> List<F64> {
  claim result.size == @builds.size + 1

  // A start is ruled out if an older build has crashed, and by nothing else.
  claim every start, chance in result {
    if @trials.any(trial => trial.outcome == :crash and trial.build < start) {
      chance == 0.0
    } else {
      chance > 0.0
    }
  }

  weigh(@builds, @runs(), @rarity).map(start => start.chance)
}
