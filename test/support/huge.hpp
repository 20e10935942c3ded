// Makes the largest search that's promised to be quick, and times calls on it, for the tests.
#pragma once

#include <cstdio>
#include <ctime>

#include "expect.hpp"
#include "launcher/archive.hpp"

// This goes by the processor's time, which other work on the machine hardly changes.
template <class Call>
auto within_two_seconds(const char *name, Call call) {
  std::clock_t began = std::clock();
  auto answer = call();
  double seconds = double(std::clock() - began) / CLOCKS_PER_SEC;
  std::printf("%s: %.2f s\n", name, seconds);
  EXPECT(seconds < 2);
  return answer;
}

// Ten trials of each of 100,000 builds.
inline nightly::Search huge_search(Archive &archive, std::optional<int64_t> stray_rarity,
                                   int64_t rarity) {
  std::mt19937 random(3);
  archive.stray_rate = stray_rarity ? 1.0 / *stray_rarity : 0;
  nightly::Search search(nightlies(archive.size), rarity);
  search.set_stray_rarity(stray_rarity);
  for (int64_t trial = 0; trial < 1000000; trial++) {
    search.record(trial % archive.size, archive.run(trial % archive.size, random));
  }
  return search;
}
