// Runs whole searches that allow for stray crashes. `hunt` fails if one doesn't settle.
#include <numeric>

#include "support/tally.hpp"
#include "support/whole_hunt.hpp"

using nightly::Search;

static Search allowing_for_strays(int count, int stray_rarity, int64_t rarity = 200) {
  Search search(nightlies(count), rarity);
  search.set_stray_rarity(stray_rarity);
  return search;
}

// Returns how many of 500 ranges are right, for a 20% fault among 60 nightlies.
static int right_ranges(double stray_rate, int stray_rarity) {
  std::mt19937 random(1);
  int right = 0;
  for (int round = 0; round < 500; round++) {
    Archive archive{60, int64_t(random() % 60), 0.2};
    archive.download_minutes = 8;
    archive.stray_rate = stray_rate;
    Hunt result = hunt(allowing_for_strays(60, stray_rarity), archive, 0.95, random);
    right += includes(result.report, archive.first_faulty);
  }
  std::printf("strays at %g, stated as 1 in %d: %d of 500 right\n", stray_rate, stray_rarity,
              right);
  return right;
}

static void strays_that_are_no_commoner_than_stated_ruin_no_hunt() {
  EXPECT(right_ranges(0.01, 100) >= 460);
  EXPECT(right_ranges(0, 100) >= 460);
  EXPECT(right_ranges(0.01, 50) >= 460);
}

// README.md says that these are right in 95% and 79% of hunts.
static void understated_strays_do_no_more_harm_than_is_known() {
  EXPECT(right_ranges(0.01, 200) >= 460);
  EXPECT(right_ranges(0.01, 1000) >= 370);
}

// Over faults drawn as they're weighed, too few wrong ranges fail, as too many do.
static void the_confidence_is_exact_on_average() {
  struct Setting {
    int count, rarity, stray_rarity, hunts;
  };
  const Setting settings[] = {
      {1, 20, 10, 500},  {6, 2, 2, 1000},  {8, 20, 20, 300},
      {8, 50, 100, 150}, {28, 5, 30, 500}, {12, 10, 1000000, 500},
  };

  std::mt19937 random(2);
  for (double confidence : {0.5, 0.8, 0.95, 0.99}) {
    Tally overall;
    for (auto [count, rarity, stray_rarity, hunts] : settings) {
      std::vector<int> days(count);
      std::iota(days.begin(), days.end(), 0);
      Tally tally;
      for (int round = 0; round < hunts; round++) {
        Archive archive{count, draw_start(days, random), draw_rate(rarity, random)};
        archive.stray_rate = 1.0 / stray_rarity;
        for (int broken = 0; broken < count / 6; broken++) archive.broken.insert(random() % count);
        Search search = allowing_for_strays(count, stray_rarity, rarity);
        nightly::Report report = hunt(std::move(search), archive, confidence, random).report;
        tally.add(report, archive.first_faulty);
        overall.add(report, archive.first_faulty);
      }
      std::printf("strays 1 in %d, ", stray_rarity);
      tally.print("daily", count, confidence);
      EXPECT(tally.is_as_it_said());
    }
    EXPECT(overall.is_as_it_said());
  }
}

int main() {
  strays_that_are_no_commoner_than_stated_ruin_no_hunt();
  understated_strays_do_no_more_harm_than_is_known();
  the_confidence_is_exact_on_average();
}
