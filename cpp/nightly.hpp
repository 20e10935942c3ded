// The C++17 interface of the library. It frees what the library returns, and throws nightly::Error
// for a call that's refused or runs out of memory. nightly.h, which the build writes, documents
// each call.
#pragma once

#include <cstdint>
#include <memory>
#include <new>
#include <optional>
#include <stdexcept>
#include <string>
#include <vector>
#ifdef __GLIBC__
#include <malloc.h>
#endif

// Without this the C types have hidden visibility, and GCC warns about each class that holds one.
#ifndef STET_HIDES_NOTHING
#define STET_HIDES_NOTHING
#endif
#include "nightly.h"

namespace nightly {

struct Error : std::runtime_error {
  using std::runtime_error::runtime_error;
};

using Date = nightly_Date;  // {year, month, day}
using Runs = nightly_Runs;  // {crashes, clean}
using Suggestion = nightly_Suggestion;  // {build, max_runs, bits, minutes}

struct Build {
  std::string name;
  Date date;
};

inline bool operator==(const Build &a, const Build &b) {
  return a.name == b.name && a.date.year == b.date.year && a.date.month == b.date.month &&
         a.date.day == b.date.day;
}

enum class Outcome : nightly_Outcome {
  crash = nightly_Outcome_crash,
  clean = nightly_Outcome_clean,
  unusable = nightly_Outcome_unusable,
};

struct Trial {
  int64_t build;
  Outcome outcome;
};

// The fault began after `last_good`, and no later than `first_bad`.
struct Report {
  std::optional<int64_t> last_good;  // Without one, the fault may be older than every build.
  std::optional<int64_t> first_bad;  // Without one, it may be that no build has the fault.
  double confidence;
  std::optional<double> crash_rate;  // The fault's own, if there's a `first_bad`.
  bool is_settled;  // No usable build is left between the two ends.
  int64_t strays;   // The crashes of `last_good` and older builds.
};

namespace detail {

// Throwing a copy of this takes no memory, where making an error would.
inline const Error out_of_memory("Memory");

// Whatever takes memory runs inside this, so that a lack of it is always an Error.
template <class Work>
auto with_one_error(Work work) {
  try {
    return work();
  } catch (const std::bad_alloc &) {
#ifdef __GLIBC__
    // Otherwise glibc keeps what the call has freed, and that counts against the process's limit.
    malloc_trim(0);
#endif
    throw out_of_memory;
  }
}

// Makes a call through its `try` form, so that an argument such as February 30 throws, where the
// plain form would abort the process.
template <class Result, class Function, class... Arguments>
Result call(nightly_Heap *heap, Function function, Arguments... arguments) {
  Result result;
  nightly_TryStatus status = function(heap, arguments..., &result);
  if (status == nightly_OUT_OF_MEMORY) throw std::bad_alloc();
  if (status != nightly_RETURNED) throw Error(nightly_stopped());
  return result;
}

// A call that stops leaks what it held, unless it has a heap, and then it loses all of that heap.
// So a search is made and changed with none, and each question has one to itself.
constexpr nightly_Heap *no_heap = nullptr;

struct Scratch {
  nightly_Heap heap{};

  Scratch() = default;
  Scratch(const Scratch &) = delete;
  ~Scratch() { nightly_free_heap(&heap); }
};

// Makes a call that changes nothing. `convert` copies the answer out, before its heap is freed.
template <class Result, class Convert, class Function, class... Arguments>
auto ask(Convert convert, Function function, Arguments... arguments) {
  return with_one_error([&] {
    Scratch scratch;
    return convert(call<Result>(&scratch.heap, function, arguments...));
  });
}

template <class OrNone>
auto to_optional(const OrNone &maybe) {
  return maybe.is_some ? std::optional(maybe.value) : std::nullopt;
}

inline std::string to_string(const nightly_Text &text) { return {text.data, text.size}; }

template <class List>
auto to_vector(const List &list) {
  return std::vector(list.data, list.data + list.size);
}

[[noreturn]] inline void refuse(const nightly_Problem &problem) {
  throw Error(ask<nightly_Text>(to_string, nightly_try_Problem_message, &problem));
}

// A problem that was made with no heap has to be freed by itself.
[[noreturn]] inline void refuse_and_drop(nightly_Problem problem) {
  std::unique_ptr<nightly_Problem, void (*)(nightly_Problem *)> guard(&problem,
                                                                      nightly_drop_Problem);
  refuse(problem);
}

inline Report to_report(const nightly_ReportOrProblem &result) {
  if (result.kind == nightly_ReportOrProblem_failed) refuse(result.failed);

  const nightly_Report &report = result.ok;
  return {to_optional(report.last_good), to_optional(report.first_bad), report.confidence,
          to_optional(report.crash_rate), report.is_settled, report.strays};
}

inline std::optional<Suggestion> to_suggestion(const nightly_SuggestionOrNoneOrProblem &result) {
  if (result.kind == nightly_SuggestionOrNoneOrProblem_failed) refuse(result.failed);
  return to_optional(result.ok);
}

// Makes a call that changes a search.
template <class Function, class... Arguments>
void change(Function function, Arguments... arguments) {
  with_one_error([&] {
    auto result = call<nightly_NothingOrProblem>(no_heap, function, arguments...);
    if (result.kind == nightly_NothingOrProblem_failed) refuse_and_drop(result.failed);
  });
}

}  // namespace detail

// A search can be moved but not copied. Nothing else may use it while `record` or
// `set_stray_rarity` runs.
class Search {
 public:
  explicit Search(const std::vector<Build> &builds, int64_t rarity = nightly_default_rarity) {
    detail::with_one_error([&] {
      std::vector<nightly_Build> lent;
      for (const Build &build : builds) {
        lent.push_back({{build.name.data(), build.name.size(), 0}, build.date});
      }
      make(nightly_try_Search_new, nightly_BuildSlice{lent.data(), lent.size()}, rarity);
    });
  }

  static Search resume(const std::string &saved) {
    nightly_Bytes bytes{reinterpret_cast<const uint8_t *>(saved.data()), saved.size()};
    Search search;
    detail::with_one_error([&] { search.make(nightly_try_Search_resume, bytes); });
    return search;
  }

  std::string save() const {
    return detail::ask<nightly_Text>(detail::to_string, nightly_try_Search_save, handle());
  }

  std::vector<Build> builds() const {
    return detail::with_one_error([&] {
      nightly_BuildSlice lent = nightly_Search_builds(handle());
      std::vector<Build> builds;
      builds.reserve(lent.size);
      for (size_t at = 0; at < lent.size; at++) {
        builds.push_back({detail::to_string(lent.data[at].name), lent.data[at].date});
      }
      return builds;
    });
  }

  std::optional<int64_t> stray_rarity() const {
    return detail::to_optional(nightly_Search_stray_rarity(handle()));
  }

  // Allows for a stray crash in one run in `one_in`, or with std::nullopt for none.
  void set_stray_rarity(std::optional<int64_t> one_in) {
    nightly_IntOrNone setting{};
    setting.is_some = one_in.has_value();
    setting.value = one_in.value_or(0);
    detail::change(nightly_try_Search_set_stray_rarity, handle(), setting);
  }

  std::vector<Trial> history() const {
    return detail::with_one_error([&] {
      nightly_TrialSlice lent = nightly_Search_history(handle());
      std::vector<Trial> trials;
      trials.reserve(lent.size);
      for (size_t at = 0; at < lent.size; at++) {
        trials.push_back({lent.data[at].build, Outcome(lent.data[at].outcome)});
      }
      return trials;
    });
  }

  void record(int64_t build, Outcome outcome) {
    detail::change(nightly_try_Search_record, handle(), build, nightly_Outcome(outcome));
  }

  std::vector<Runs> runs() const {
    return detail::ask<nightly_RunsList>(detail::to_vector<nightly_RunsList>,
                                         nightly_try_Search_runs, handle());
  }

  std::vector<double> chances() const {
    return detail::ask<nightly_F64List>(detail::to_vector<nightly_F64List>,
                                        nightly_try_Search_chances, handle());
  }

  Report report(double confidence) const {
    return detail::ask<nightly_ReportOrProblem>(detail::to_report, nightly_try_Search_report,
                                                handle(), confidence);
  }

  // Reports the likeliest range of at most `max_starts` starts, which may be settled while it's
  // still unlikely. It throws if the runs so far can't back up a range that short, or if a single
  // start is likelier than that whole range.
  Report report_likeliest(int64_t max_starts) const {
    return detail::ask<nightly_ReportOrProblem>(
        detail::to_report, nightly_try_Search_report_likeliest, handle(), max_starts);
  }

  std::optional<Suggestion> next_trial(const std::vector<double> &fetch_minutes,
                                       double run_minutes) const {
    nightly_F64Slice quotes{fetch_minutes.data(), fetch_minutes.size()};
    return detail::ask<nightly_SuggestionOrNoneOrProblem>(
        detail::to_suggestion, nightly_try_Search_next_trial, handle(), quotes, run_minutes);
  }

 private:
  Search() = default;

  struct Drop {
    void operator()(nightly_Search *search) const {
      nightly_drop_Search(search);
      delete search;
    }
  };

  // The room for the handle comes first, so that a search is never made and then lost.
  template <class Function, class... Arguments>
  void make(Function function, Arguments... arguments) {
    auto room = std::make_unique<nightly_Search>();
    auto made = detail::call<nightly_SearchOrProblem>(detail::no_heap, function, arguments...);
    if (made.kind == nightly_SearchOrProblem_failed) detail::refuse_and_drop(made.failed);
    *room = made.ok;
    handle_.reset(room.release());
  }

  // Making the error takes memory, and callers get the handle before their own `with_one_error`
  // begins. So it's thrown inside one here, or a std::bad_alloc could escape.
  nightly_Search *handle() const {
    if (!handle_) detail::with_one_error([] { throw Error("the search was moved"); });
    return handle_.get();
  }

  std::unique_ptr<nightly_Search, Drop> handle_;
};

}  // namespace nightly
