// What the testers reported, and what that adds up to for each build.

pub type Outcome = crash | clean | unusable

// One attempt to run a build, which is named by its position among the search's builds.
pub data Trial { build: Size, outcome: Outcome }

// The trials of one build that ran, and so are evidence.
pub data Runs { crashes: Size = 0, clean: Size = 0 }

pub spec fn all_within(trials: [Trial], build_count: Int) -> Bool {
  every trial in trials { trial.build < build_count }
}

pub spec fn times(trials: [Trial], build: Int, outcome: Outcome) -> Int {
  trials.count(trial => trial.build == build and trial.outcome == outcome)
}

// Returns each build's runs. This is all of the history that the probabilities and the range see.
pub fn runs_by_build(trials: [Trial], build_count: Size) -> List<Runs> {
  proved require all_within(trials, build_count)

  claim result.size == build_count
  claim every build, runs in result {
    runs.crashes == times(trials, build, :crash) and runs.clean == times(trials, build, :clean)
  }

  claim every trial in trials {
    if trial.outcome == :crash { result[trial.build].crashes > 0 }
  }

  var runs = List.filled(build_count, Runs {})
  for at, trial in trials {
    invariant every build, each_runs in runs {
      each_runs.crashes == times(trials[..at], build, :crash)
        and each_runs.clean == times(trials[..at], build, :clean)
    }

    match trial.outcome {
      :crash => runs[trial.build].crashes += 1
      :clean => runs[trial.build].clean += 1
      :unusable => {}
    }
  }

  runs
}

// A build is usable unless its latest trial said that it wasn't. So one that had a bad download
// comes back as soon as somebody runs it.
pub spec fn is_usable(trials: [Trial], build: Int) -> Bool {
  latest = trials.last() else return true
  if latest.build == build {
    latest.outcome != :unusable
  } else {
    is_usable(trials[..trials.size - 1], build)
  }
}

pub fn usable_builds(trials: [Trial], build_count: Size) -> List<Bool> {
  proved require all_within(trials, build_count)

  claim result.size == build_count
  claim every build in 0..build_count { result[build] == is_usable(trials, build) }

  var usable = List.filled(build_count, true)
  for trial in trials { usable[trial.build] = trial.outcome != :unusable }

  usable
}
