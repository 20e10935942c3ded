// The builds that a search chooses among.

import time { Date }
import ./problems { Problem }

pub data Build { name: Text, date: Date }

// Builds go from oldest to newest, and several may share a date. A repeated name is refused since
// the search would try to tell a build from itself.
pub spec fn can_be_searched(builds: [Build]) -> Bool {
  builds.size >= 1 and every at in 0..builds.size { follows_on(builds, at) }
}

spec fn follows_on(builds: [Build], at: Int) -> Bool {
  not is_out_of_order(builds, at) and not repeats_a_name(builds, at)
}

spec fn is_out_of_order(builds: [Build], at: Int) -> Bool {
  0 < at < builds.size and builds[at].date < builds[at - 1].date
}

spec fn repeats_a_name(builds: [Build], at: Int) -> Bool {
  0 <= at < builds.size and any earlier in 0..at { builds[earlier].name == builds[at].name }
}

// Returns what's wrong with the first build that's at fault.
pub fn find_problem(builds: [Build]) -> Problem? {
  claim (result is none) == can_be_searched(builds)
  claim if result is some(problem) {
    match problem {
      :no_builds => builds.is_empty()
      :out_of_order(at) => is_out_of_order(builds, at) and can_be_searched(builds[..at])
      :repeated_name(at) => repeats_a_name(builds, at) and can_be_searched(builds[..at])
      else => false
    }
  }

  if builds.is_empty() { return :no_builds }

  var names = Set<Text>()
  for at, build in builds {
    invariant every name: Text {
      names.has(name) == any earlier in 0..at { builds[earlier].name == name }
    }

    if at > 0 and build.date < builds[at - 1].date { return :out_of_order(at) }
    if names.has(build.name) { return :repeated_name(at) }
    names.add(build.name)
  }

  none
}
