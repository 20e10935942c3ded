// The builds that a search chooses among.

import time { Date }

pub data Build { name: Text, date: Date }

// Why a list of builds can't be searched. Each number is the position of the build at fault.
pub type BadBuilds = empty | out_of_order(Size) | repeated_name(Size)

BadBuilds is Shown {
  fn text(self) -> Text {
    match self {
      :empty => "there are no builds"
      :out_of_order(at) => "build {at} is older than the one before it"
      :repeated_name(at) => "build {at} has the name of an earlier one"
    }
  }
}

// Builds go from oldest to newest, and several may share a date. A repeated name is refused since
// the search would try to tell a build from itself.
pub fn find_problem(builds: [Build]) -> BadBuilds? {
  if builds.is_empty() { return :empty }

  var names = Set<Text>()
  for at, build in builds {
    if at > 0 and build.date < builds[at - 1].date { return :out_of_order(at) }
    if names.has(build.name) { return :repeated_name(at) }
    names.add(build.name)
  }

  none
}
