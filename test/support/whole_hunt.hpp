// Runs a whole hunt in a made-up archive, and says whether its range has the fault.
#pragma once

#include "expect.hpp"
#include "launcher/archive.hpp"
#include "nightly.hpp"

struct Hunt {
  nightly::Report report;
  double minutes = 0;
};

// Follows the library's suggestions until its range is settled.
inline Hunt hunt(nightly::Search search, Archive archive, double confidence, std::mt19937 &random,
                 bool quotes_honestly = true) {
  Hunt hunt;
  for (int trials = 0; !(hunt.report = search.report(confidence)).is_settled; trials++) {
    EXPECT(trials < 20000);
    std::vector<double> quotes = archive.quotes();
    std::vector<double> quoted = quotes_honestly ? quotes : std::vector<double>(archive.size, 0);
    int64_t build = search.next_trial(quoted, archive.run_minutes).value().build;
    hunt.minutes += quotes[build] + archive.run_minutes;
    search.record(build, archive.run(build, random));
  }
  return hunt;
}

inline bool includes(const nightly::Report &report, int64_t start) {
  return report.last_good.value_or(-1) < start && start <= report.first_bad.value_or(start);
}
