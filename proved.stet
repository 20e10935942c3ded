// Rules that take more than one call to state. Nothing runs these functions.

import ./nightly { Search }

// Whatever is saved can be resumed, with nothing lost or changed.
pub fn resumes_exactly(search: Search) -> Bool {
  claim succeeds and result

  Search.resume(search.save()) == search
}
