// Tests the largest search that's promised to be quick. It's far more than any team would have:
// three centuries of nightlies, and a million trials.
#include <cmath>
#include <cstdio>
#include <ctime>
#include <numeric>

#include "support/whole_hunt.hpp"

using nightly::Search;

constexpr int64_t build_count = 100000, first_faulty = 61234;

struct Setting {
  double crash_rate;
  std::optional<int64_t> stray_rarity;
  int64_t rarity;
};

// With the faint fault, nearly every build could be either end, and no chance is negligible.
const Setting no_strays{0.5, std::nullopt, 200}, rare_strays{0.5, 100, 200},
    faint_fault{0.005, 2, 200}, largest_rarity{0.5, 2, INT64_MAX};

// Every build has been run ten times, so none has to be fetched.
const std::vector<double> quotes(build_count, 0);

static Search huge_search(const Setting &setting, int seed = 3) {
  std::mt19937 random(seed);
  Archive archive{build_count, first_faulty, setting.crash_rate};
  archive.stray_rate = setting.stray_rarity ? 1.0 / *setting.stray_rarity : 0;
  Search search(nightlies(build_count), setting.rarity);
  search.set_stray_rarity(setting.stray_rarity);
  for (int64_t trial = 0; trial < 10 * build_count; trial++) {
    search.record(trial % build_count, archive.run(trial % build_count, random));
  }
  return search;
}

// This goes by the processor's time, which other work on the machine hardly changes.
template <class Call>
static auto within_two_seconds(const char *name, Call call) {
  std::clock_t began = std::clock();
  auto answer = call();
  double seconds = double(std::clock() - began) / CLOCKS_PER_SEC;
  std::printf("%s: %.2f s\n", name, seconds);
  EXPECT(seconds < 2);
  return answer;
}

static void it_resumes_and_finds_the_fault() {
  Search search = huge_search(no_strays, 4);
  Search resumed = Search::resume(search.save());
  EXPECT(resumed.history().size() == 1000000 && resumed.chances() == search.chances());

  nightly::Report report = resumed.report(0.99);
  EXPECT(report.last_good == first_faulty - 1 && report.first_bad == first_faulty);
  EXPECT(resumed.next_trial(quotes, 1).value().build == first_faulty - 1);
}

static void it_is_quick_among_strays() {
  for (const Setting &setting : {rare_strays, faint_fault, largest_rarity}) {
    Search search = huge_search(setting);
    nightly::Report report = within_two_seconds("report", [&] { return search.report(0.99); });
    auto next = within_two_seconds("suggestion", [&] { return search.next_trial(quotes, 1); });
    EXPECT(includes(report, first_faulty) && next.value().bits > 0);
    EXPECT(Search::resume(search.save()).chances() == search.chances());
  }
}

static void a_range_of_any_size_is_quick() {
  for (const Setting &setting : {no_strays, rare_strays, faint_fault, largest_rarity}) {
    Search search = huge_search(setting);
    std::vector<double> chances = search.chances();
    for (int64_t size : {1L, 3L, 1000L, 50000L, 100001L, INT64_MAX}) {
      auto report = within_two_seconds("by size", [&] { return search.report_likeliest(size); });
      int64_t first = report.last_good.value_or(-1) + 1;
      int64_t last = report.first_bad.value_or(build_count);
      double inside = std::accumulate(&chances[first], &chances[last] + 1, 0.0);
      EXPECT(last - first < size && std::abs(report.confidence - inside) <= inside * 1e-9);
      EXPECT(size < 50000 || includes(report, first_faulty));
    }
  }
}

int main() {
  it_resumes_and_finds_the_fault();
  it_is_quick_among_strays();
  a_range_of_any_size_is_quick();
}
