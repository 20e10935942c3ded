// Runs whole searches for a known fault, to test what only shows over many trials.
#include "support/whole_hunt.hpp"

using nightly::Search;

// Hunts among nightlies, at 95% confidence.
static Hunt hunt(const Archive &archive, std::mt19937 &random, bool quotes_honestly = true) {
  return hunt(Search(nightlies(archive.size)), archive, 0.95, random, quotes_honestly);
}

// A true 95% gives 190 right in 200, with a standard deviation of 3. This allows for two of those.
static void the_confidence_is_honest() {
  std::mt19937 random(1);
  for (double crash_rate : {0.02, 0.1, 0.5, 1.0}) {
    int right = 0;
    double minutes = 0;
    for (int round = 0; round < 200; round++) {
      Archive archive{60, int64_t(random() % 60), crash_rate};
      for (int count = 0; count < 6; count++) archive.broken.insert(random() % 60);
      Hunt result = hunt(archive, random);
      right += includes(result.report, archive.first_faulty);
      minutes += result.minutes;
    }
    std::cout << "rate " << crash_rate << ": " << right << " of 200 right, in " << minutes / 200
              << " minutes each\n";
    EXPECT(right >= 184);
  }
}

static void quotes_save_time() {
  std::mt19937 random(2);
  double with_quotes = 0, without = 0;
  for (int round = 0; round < 100; round++) {
    Archive archive{200, int64_t(random() % 200), 0.3};
    archive.download_minutes = 20;
    with_quotes += hunt(archive, random).minutes;
    without += hunt(archive, random, false).minutes;
  }
  std::cout << with_quotes / 100 << " minutes with quotes, " << without / 100 << " without\n";
  EXPECT(with_quotes < without * 0.8);
}

static void a_fault_outside_the_builds_is_reported_as_that() {
  std::mt19937 random(3);
  nightly::Report older = hunt({30, -5, 0.3}, random).report;
  EXPECT(!older.last_good && older.first_bad == 0);
  nightly::Report absent = hunt({30, 30, 0.3}, random).report;
  EXPECT(absent.last_good == 29 && !absent.first_bad);
}

int main() {
  the_confidence_is_honest();
  quotes_save_time();
  a_fault_outside_the_builds_is_reported_as_that();
}
