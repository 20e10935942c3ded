// Runs whole hunts that allow for stray crashes. `hunt` fails if one doesn't settle.
#include "support/drawn_faults.hpp"

// Returns how many of 500 ranges are right, for a 20% fault among 60 nightlies.
static int right_ranges(double stray_rate, int stray_rarity) {
  std::mt19937 random(1);
  int right = 0;
  for (int round = 0; round < 500; round++) {
    Archive archive{60, int64_t(random() % 60), 0.2};
    archive.download_minutes = 8;
    archive.stray_rate = stray_rate;
    nightly::Search search(nightlies(60));
    search.set_stray_rarity(stray_rarity);
    Hunt result = hunt(std::move(search), archive, 0.95, random);
    right += includes(result.report, archive.first_faulty);
  }
  std::printf("strays at %g, stated as 1 in %d: %d of 500 right\n", stray_rate, stray_rarity,
              right);
  return right;
}

static void strays_that_are_no_commoner_than_stated_ruin_no_hunt() {
  EXPECT(right_ranges(0.01, 100) >= 460);
  EXPECT(right_ranges(0, 100) >= 460);
  EXPECT(right_ranges(0.01, 50) >= 460);
}

// README.md says that these are right in 95% and 79% of hunts.
static void understated_strays_do_no_more_harm_than_is_known() {
  EXPECT(right_ranges(0.01, 200) >= 460);
  EXPECT(right_ranges(0.01, 1000) >= 370);
}

static void strays_that_come_as_stated_leave_the_confidence_exact() {
  const std::vector<Batch> batches = {
      {{daily(1), 20, 10}, 500},  {{daily(6), 2, 2}, 1000},  {{daily(8), 20, 20}, 300},
      {{daily(8), 50, 100}, 150}, {{daily(28), 5, 30}, 500}, {{daily(12), 10, 1000000}, 500},
  };

  std::mt19937 random(2);
  expect_exact_on_average(batches, /*broken_one_in=*/6, random);
}

int main() {
  strays_that_are_no_commoner_than_stated_ruin_no_hunt();
  understated_strays_do_no_more_harm_than_is_known();
  strays_that_come_as_stated_leave_the_confidence_exact();
}
