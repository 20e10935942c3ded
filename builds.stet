// The builds that a search chooses among.

import time { Date }
import ./problems { Problem }

pub data Build { name: Text, date: Date }

// Builds go from oldest to newest, and several may share a date. A repeated name is refused since
// the search would try to tell a build from itself.
pub fn find_problem(builds: [Build]) -> Problem? {
  if builds.is_empty() { return :no_builds }

  var names = Set<Text>()
  for at, build in builds {
    if at > 0 and build.date < builds[at - 1].date { return :out_of_order(at) }
    if names.has(build.name) { return :repeated_name(at) }
    names.add(build.name)
  }

  none
}
