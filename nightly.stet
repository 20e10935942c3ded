// Finds the build in which an intermittent crash began. The caller fetches and runs the builds, and
// the library weighs the results.

import ./builds { Build, find_problem }
import ./problems { Problem }
import ./trials { Outcome, Runs, Trial, all_within, runs_by_build, times }

// A search holds only what it was told. Every answer is worked out from that, so none can be stale.
pub type Search { builds: List<Build>, trials: List<Trial> }
  claim find_problem(@builds) is none
  claim all_within(@trials, @builds.size)

// Begins a search among builds that go from oldest to newest. Other calls name a build by its
// position in this list, counting from 0.
export fn Search.new(builds: [Build]) -> Search fails Problem {
  claim fails == (find_problem(builds) is not none)
  claim if succeeds { result.builds == builds and result.trials.is_empty() }

  if find_problem(builds) is some(problem) { fail problem }
  Search { builds, trials: [] }
}

export fn Search.builds(self) -> [Build] { @builds }

// Returns every trial, in the order that they were recorded.
export fn Search.history(self) -> [Trial] { @trials }

// Records a trial of any build, whether or not it was the one suggested.
export fn Search.record(edit self, build: Int, outcome: Outcome) fails Problem {
  claim succeeds == (0 <= build < @builds.size)
  claim @builds == old @builds
  claim @trials == if succeeds { old @trials + [Trial { build, outcome }] } else { old @trials }

  if not 0 <= build < @builds.size { fail :no_such_build(build) }
  @trials.push(Trial { build, outcome })
}

// Returns how often each build has crashed and run clean.
export fn Search.runs(self) -> List<Runs> {
  claim result.size == @builds.size
  claim every build, runs in result {
    runs.crashes == times(@trials, build, :crash) and runs.clean == times(@trials, build, :clean)
  }

  runs_by_build(@trials, @builds.size)
}
