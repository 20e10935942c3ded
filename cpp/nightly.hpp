// The C++17 interface of the library. It frees what the library returns, and throws nightly::Error
// for a call that's refused. nightly.h, which the build writes, documents each call.
#pragma once

#include <cstdint>
#include <memory>
#include <optional>
#include <stdexcept>
#include <string>
#include <vector>

// Without this the C types have hidden visibility, and GCC warns about each class that holds one.
#ifndef STET_HIDES_NOTHING
#define STET_HIDES_NOTHING
#endif
#include "nightly.h"

namespace nightly {

struct Error : std::runtime_error {
  using std::runtime_error::runtime_error;
};

using Date = nightly_Date;  // {year, month, day}
using Runs = nightly_Runs;  // {crashes, clean}
using Suggestion = nightly_Suggestion;  // {build, max_runs, bits, minutes}

struct Build {
  std::string name;
  Date date;
};

inline bool operator==(const Build &a, const Build &b) {
  return a.name == b.name && a.date.year == b.date.year && a.date.month == b.date.month &&
         a.date.day == b.date.day;
}

enum class Outcome : nightly_Outcome {
  crash = nightly_Outcome_crash,
  clean = nightly_Outcome_clean,
  unusable = nightly_Outcome_unusable,
};

struct Trial {
  int64_t build;
  Outcome outcome;
};

// The fault began after `last_good`, and no later than `first_bad`.
struct Report {
  std::optional<int64_t> last_good;  // Without one, the fault may be older than every build.
  std::optional<int64_t> first_bad;  // Without one, it may be that no build has the fault.
  double confidence;
  std::optional<double> crash_rate;  // The fault's own, if there's a `first_bad`.
  bool is_settled;  // No usable build is left between the two ends.
  int64_t strays;   // The crashes of `last_good` and older builds.
};

namespace detail {

// Makes a call through its `try` form, so that an argument such as February 30 throws, where the
// plain form would abort the process. With no heap of its own, a search outlives such a call.
template <class Result, class Function, class... Arguments>
Result call(Function function, Arguments... arguments) {
  Result result;
  if (function(nullptr, arguments..., &result) != nightly_RETURNED) throw Error(nightly_stopped());
  return result;
}

// Frees a value that the library made when the guard that's returned goes out of scope.
template <class T>
auto drop_later(T &value, void (*drop)(T *)) {
  return std::unique_ptr<T, void (*)(T *)>(&value, drop);
}

template <class OrNone>
auto to_optional(const OrNone &maybe) {
  return maybe.is_some ? std::optional(maybe.value) : std::nullopt;
}

inline std::string into_string(nightly_Text text) {
  auto guard = drop_later(text, nightly_drop_Text);
  return {text.data, text.size};
}

[[noreturn]] inline void refuse(nightly_Problem problem) {
  auto guard = drop_later(problem, nightly_drop_Problem);
  throw Error(into_string(call<nightly_Text>(nightly_try_Problem_message, &problem)));
}

inline Report into_report(nightly_ReportOrProblem result) {
  if (result.kind == nightly_ReportOrProblem_failed) refuse(result.failed);

  const nightly_Report &report = result.ok;
  return {to_optional(report.last_good), to_optional(report.first_bad), report.confidence,
          to_optional(report.crash_rate), report.is_settled, report.strays};
}

}  // namespace detail

// A search can be moved but not copied. Nothing else may use it while `record` or
// `set_stray_rarity` runs.
class Search {
 public:
  explicit Search(const std::vector<Build> &builds, int64_t rarity = nightly_default_rarity) {
    std::vector<nightly_Build> lent;
    for (const Build &build : builds) {
      lent.push_back({{build.name.data(), build.name.size(), 0}, build.date});
    }
    nightly_BuildSlice slice{lent.data(), lent.size()};
    adopt(detail::call<nightly_SearchOrProblem>(nightly_try_Search_new, slice, rarity));
  }

  static Search resume(const std::string &saved) {
    nightly_Bytes bytes{reinterpret_cast<const uint8_t *>(saved.data()), saved.size()};
    Search search;
    search.adopt(detail::call<nightly_SearchOrProblem>(nightly_try_Search_resume, bytes));
    return search;
  }

  std::string save() const {
    return detail::into_string(detail::call<nightly_Text>(nightly_try_Search_save, handle()));
  }

  std::vector<Build> builds() const {
    nightly_BuildSlice lent = nightly_Search_builds(handle());
    std::vector<Build> builds;
    for (size_t at = 0; at < lent.size; at++) {
      const nightly_Build &build = lent.data[at];
      builds.push_back({{build.name.data, build.name.size}, build.date});
    }
    return builds;
  }

  std::optional<int64_t> stray_rarity() const {
    return detail::to_optional(nightly_Search_stray_rarity(handle()));
  }

  // Allows for a stray crash in one run in `one_in`, or with std::nullopt for none.
  void set_stray_rarity(std::optional<int64_t> one_in) {
    nightly_IntOrNone setting{};
    setting.is_some = one_in.has_value();
    setting.value = one_in.value_or(0);
    auto result = detail::call<nightly_NothingOrProblem>(nightly_try_Search_set_stray_rarity,
                                                         handle(), setting);
    if (result.kind == nightly_NothingOrProblem_failed) detail::refuse(result.failed);
  }

  std::vector<Trial> history() const {
    nightly_TrialSlice lent = nightly_Search_history(handle());
    std::vector<Trial> trials;
    for (size_t at = 0; at < lent.size; at++) {
      trials.push_back({lent.data[at].build, Outcome(lent.data[at].outcome)});
    }
    return trials;
  }

  void record(int64_t build, Outcome outcome) {
    auto result = detail::call<nightly_NothingOrProblem>(nightly_try_Search_record, handle(), build,
                                                         nightly_Outcome(outcome));
    if (result.kind == nightly_NothingOrProblem_failed) detail::refuse(result.failed);
  }

  std::vector<Runs> runs() const {
    auto runs = detail::call<nightly_RunsList>(nightly_try_Search_runs, handle());
    auto guard = detail::drop_later(runs, nightly_drop_RunsList);
    return {runs.data, runs.data + runs.size};
  }

  std::vector<double> chances() const {
    auto chances = detail::call<nightly_F64List>(nightly_try_Search_chances, handle());
    auto guard = detail::drop_later(chances, nightly_drop_F64List);
    return {chances.data, chances.data + chances.size};
  }

  Report report(double confidence) const {
    return detail::into_report(
        detail::call<nightly_ReportOrProblem>(nightly_try_Search_report, handle(), confidence));
  }

  // Reports the likeliest range of at most `max_starts` starts, which may be settled while it's
  // still unlikely. It throws if the runs so far can't back up a range that short, or if a single
  // start is likelier than that whole range.
  Report report_likeliest(int64_t max_starts) const {
    return detail::into_report(detail::call<nightly_ReportOrProblem>(
        nightly_try_Search_report_likeliest, handle(), max_starts));
  }

  std::optional<Suggestion> next_trial(const std::vector<double> &fetch_minutes,
                                       double run_minutes) const {
    nightly_F64Slice quotes{fetch_minutes.data(), fetch_minutes.size()};
    auto result = detail::call<nightly_SuggestionOrNoneOrProblem>(nightly_try_Search_next_trial,
                                                                  handle(), quotes, run_minutes);
    if (result.kind == nightly_SuggestionOrNoneOrProblem_failed) detail::refuse(result.failed);
    return detail::to_optional(result.ok);
  }

 private:
  Search() = default;

  struct Drop {
    void operator()(nightly_Search *search) const {
      nightly_drop_Search(search);
      delete search;
    }
  };

  void adopt(nightly_SearchOrProblem made) {
    if (made.kind == nightly_SearchOrProblem_failed) detail::refuse(made.failed);
    handle_.reset(new nightly_Search(made.ok));
  }

  nightly_Search *handle() const {
    if (!handle_) throw Error("the search was moved");
    return handle_.get();
  }

  std::unique_ptr<nightly_Search, Drop> handle_;
};

}  // namespace nightly
