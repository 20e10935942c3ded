// Rules that take more than one call to state. Nothing runs these functions.

import ./nightly { Search }
import ./range { Report }

// Whatever is saved can be resumed, with nothing lost or changed.
pub fn resumes_exactly(search: Search) -> Bool {
  claim succeeds and result

  Search.resume(search.save()) == search
}

// Reporting a build as unusable moves no chance, and neither end of the range, nor its confidence.
pub fn unusable_is_no_evidence(search: Search, build: Int, confidence: F64) -> ProofOnly<Bool> {
  claim succeeds == (0 <= build < search.builds().size and 0.0 < confidence < 1.0)
  claim if succeeds { result }

  var later = copy search
  later.record(build, :unusable)
  prove later.runs() == search.runs()

  was = search.report(confidence)
  now = later.report(confidence)
  chances_were = search.chances()
  chances_now = later.chances()
  proof_only(
    identical(chances_now, chances_were)
      and identical(now, Report { ..was, is_settled: now.is_settled })
  )
}

// Nor does it move a range that's asked for by size, or decide whether there is one.
pub fn unusable_moves_no_short_range(search: Search, build: Int, size: Int) -> ProofOnly<Bool> {
  claim succeeds == (0 <= build < search.builds().size)
  claim if succeeds { result }

  var later = copy search
  later.record(build, :unusable)
  prove later.runs() == search.runs()

  before: Report? = search.report_likeliest(size) catch _ { none }
  after: Report? = later.report_likeliest(size) catch _ { none }
  proof_only(
    match (before, after) {
      (some(was), some(now)) => identical(now, Report { ..was, is_settled: now.is_settled })
      else => before is none and after is none
    }
  )
}

// Every start that was possible before a clean run is still possible after it.
pub fn clean_run_rules_nothing_out(search: Search, build: Int) -> ProofOnly<Bool> {
  claim succeeds == (0 <= build < search.builds().size)
  claim if succeeds { result }

  var later = copy search
  later.record(build, :clean)

  was = search.chances()
  now = later.chances()
  proof_only(every start in 0..was.size { (now[start] > 0.0) == (was[start] > 0.0) })
}

// However often builds have crashed, every start is possible once strays are allowed for. Putting
// the old setting back leaves the search exactly as it was.
pub fn strays_rule_nothing_out(search: Search, one_in: Int) -> ProofOnly<Bool> {
  claim succeeds == (2 <= one_in <= 1_000_000)
  claim if succeeds { result }

  var later = copy search
  later.set_stray_rarity(one_in)
  chances = later.chances()

  later.set_stray_rarity(search.stray_rarity())
  proof_only(later == search and every chance in chances { chance > 0.0 })
}
