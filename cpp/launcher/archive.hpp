// A made-up archive of nightly builds with a known fault, for the launcher and the tests. A real
// launcher would download a build here, and start the browser.
#pragma once

#include <random>
#include <set>

#include "nightly.hpp"

// Returns a build for each of the first 28 days of every month, from 2026 on.
inline std::vector<nightly::Build> nightlies(int count) {
  std::vector<nightly::Build> builds;
  for (int at = 0; at < count; at++) {
    nightly::Date date{2026 + at / 336, 1 + at / 28 % 12, 1 + at % 28};
    builds.push_back({"build " + std::to_string(at), date});
  }
  return builds;
}

struct Archive {
  int64_t size;
  int64_t first_faulty;
  double crash_rate;
  std::set<int64_t> broken = {};
  std::set<int64_t> downloaded = {};
  double download_minutes = 5;
  double run_minutes = 1;
  double stray_rate = 0;  // The chance that something else crashes a run, of any build.

  // Returns the minutes that it would take to fetch each build.
  std::vector<double> quotes() const {
    std::vector<double> minutes(size, download_minutes);
    for (int64_t build : downloaded) minutes[build] = 0;
    return minutes;
  }

  nightly::Outcome run(int64_t build, std::mt19937 &random) {
    downloaded.insert(build);
    if (broken.count(build)) return nightly::Outcome::unusable;

    // The standard's distributions differ between compilers, and this doesn't.
    auto happens = [&](double rate) { return random() / 4294967296.0 < rate; };
    bool crashes =
        (build >= first_faulty && happens(crash_rate)) || (stray_rate > 0 && happens(stray_rate));
    return crashes ? nightly::Outcome::crash : nightly::Outcome::clean;
  }
};
