// Why a call is refused. All calls share this type, so that C++ handles failures in one place.

// A case that holds an integer names a build by its position, except that `no_range_so_short` and
// `unlikely_range` hold the number of starts that was asked for.
pub type Problem =
  | no_builds
  | out_of_order(Size)
  | repeated_name(Size)
  | bad_rarity
  | no_such_build(Int)
  | bad_confidence
  | wrong_quote_count
  | bad_quote(Size)
  | bad_run_time
  | unreadable_history(Text)
  | bad_stray_rarity
  | bad_size
  | no_range_so_short(Int)
  | unlikely_range(Int)

export fn Problem.message(self) -> Text {
  match self {
    :no_builds => "there are no builds"
    :out_of_order(build) => "build {build} is older than the one before it"
    :repeated_name(build) => "build {build} has the name of an earlier one"
    :bad_rarity => "the rarest crash must be one in 2 or more runs"
    :no_such_build(build) => "there's no build {build}"
    :bad_confidence => "the confidence must be above 0 and below 1"
    :wrong_quote_count => "there must be one quote for each build"
    :bad_quote(build) => "the minutes to fetch build {build} must be finite, and 0 or more"
    :bad_run_time => "the minutes for a run must be finite, and above 0"
    :unreadable_history(reason) => "the saved history can't be read: {reason}"
    :bad_stray_rarity => "strays must come in one run in 2 to 1,000,000"
    :bad_size => "a range must be allowed 1 or more starts"
    :no_range_so_short(starts) =>
      "the runs so far can't back up a range as short as {starts.with_noun("start", "starts")}"
    :unlikely_range(starts) =>
      "a single start is likelier than any range as short as {starts.with_noun("start", "starts")}"
        + " that the runs so far can back up, so try a larger K"
  }
}
