// Runs whole hunts for faults whose rates are known, to test what only shows over many trials.
#include "support/calendar.hpp"
#include "support/tally.hpp"
#include "support/whole_hunt.hpp"

using nightly::Search;

// Hunts among nightlies, at 95% confidence.
static Hunt hunt(const Archive &archive, std::mt19937 &random, bool quotes_honestly = true) {
  return hunt(Search(nightlies(archive.size)), archive, 0.95, random, quotes_honestly);
}

// A true 95% gives 190 right in 200, with a standard deviation of 3. This allows for two of those.
static void the_confidence_is_honest() {
  std::mt19937 random(1);
  for (double crash_rate : {0.02, 0.1, 0.5, 1.0}) {
    int right = 0;
    double minutes = 0;
    for (int round = 0; round < 200; round++) {
      Archive archive{60, int64_t(random() % 60), crash_rate};
      for (int count = 0; count < 6; count++) archive.broken.insert(random() % 60);
      Hunt result = hunt(archive, random);
      right += includes(result.report, archive.first_faulty);
      minutes += result.minutes;
    }
    std::cout << "rate " << crash_rate << ": " << right << " of 200 right, in " << minutes / 200
              << " minutes each\n";
    EXPECT(right >= 184);
  }
}

// Hunts a fault of one rate, which is as likely to be in one build as another.
static Tally hunt_at_rate(const Calendar &calendar, double crash_rate, int rarity,
                          double confidence, int hunts) {
  std::mt19937 random(2);
  std::vector<nightly::Build> builds = builds_on(calendar);
  Tally tally;
  for (int round = 0; round < hunts; round++) {
    Archive archive{int64_t(builds.size()), int64_t(random() % builds.size()), crash_rate};
    tally.add(hunt(Search(builds, rarity), archive, confidence, random).report,
              archive.first_faulty);
  }
  std::printf("rate %g, rarity %d, ", crash_rate, rarity);
  tally.print(calendar.name, builds.size(), confidence);
  return tally;
}

// README.md advises evenly spaced dates, and a rarity of four times the runs between crashes.
static void a_rarity_with_room_to_spare_is_honest_for_one_fault() {
  for (double confidence : {0.95, 0.99}) {
    for (double crash_rate : {0.1, 0.3, 1.0}) {
      for (const Calendar &even : {daily(2), daily(12), monthly(2), monthly(4), monthly(12)}) {
        EXPECT(!hunt_at_rate(even, crash_rate, 40, confidence, 500).is_overconfident());
      }
    }
  }
}

// These are the two cases in which README.md says that 95% is too high, and by how much.
static void the_known_shortfalls_get_no_worse() {
  EXPECT(hunt_at_rate(daily(8), 0.005, 200, 0.95, 200).wrong <= 60);
  EXPECT(hunt_at_rate(with_a_gap(), 0.02, 200, 0.95, 200).wrong <= 100);
}

static void quotes_save_time() {
  std::mt19937 random(2);
  double with_quotes = 0, without = 0;
  for (int round = 0; round < 100; round++) {
    Archive archive{200, int64_t(random() % 200), 0.3};
    archive.download_minutes = 20;
    with_quotes += hunt(archive, random).minutes;
    without += hunt(archive, random, false).minutes;
  }
  std::cout << with_quotes / 100 << " minutes with quotes, " << without / 100 << " without\n";
  EXPECT(with_quotes < without * 0.8);
}

static void a_fault_outside_the_builds_is_reported_as_that() {
  std::mt19937 random(3);
  nightly::Report older = hunt({30, -5, 0.3}, random).report;
  EXPECT(!older.last_good && older.first_bad == 0);
  nightly::Report absent = hunt({30, 30, 0.3}, random).report;
  EXPECT(absent.last_good == 29 && !absent.first_bad);
}

int main() {
  the_confidence_is_honest();
  a_rarity_with_room_to_spare_is_honest_for_one_fault();
  the_known_shortfalls_get_no_worse();
  quotes_save_time();
  a_fault_outside_the_builds_is_reported_as_that();
}
