// Tests that the range is right about as often as it says, at several confidences and calendars.
#include <cstdio>

#include "support/tally.hpp"
#include "support/whole_hunt.hpp"

// The day of each build, counting from the start of 2026.
struct Calendar {
  const char *name;
  std::vector<int> days;
};

template <class DayOf>
static Calendar calendar(const char *name, int count, DayOf day_of) {
  Calendar made{name, {}};
  for (int at = 0; at < count; at++) made.days.push_back(day_of(at));
  return made;
}

static Calendar daily(int count) {
  return calendar("daily", count, [](int at) { return at; });
}

static Calendar monthly(int count) {
  return calendar("a month apart", count, [](int at) { return at * 30; });
}

static Calendar with_a_gap() {
  return calendar("with a year's gap", 20, [](int at) { return at < 15 ? at : at + 365; });
}

static std::vector<nightly::Build> builds_on(const Calendar &calendar) {
  const int month_days[] = {31, 28, 31, 30, 31, 30, 31, 31, 30, 31, 30, 31};
  std::vector<nightly::Build> builds;
  for (int days : calendar.days) {
    EXPECT(days < 2 * 365);  // This stops short of a leap year.
    int month = 0, day = days % 365;
    while (day >= month_days[month]) day -= month_days[month++];
    builds.push_back({std::to_string(builds.size()), {2026 + days / 365, month + 1, day + 1}});
  }
  return builds;
}

// Over faults drawn as they're weighed, the confidence is exact. So too few wrong ranges fail,
// as too many do.
static void the_confidence_is_exact_on_average() {
  struct Setting {
    Calendar calendar;
    int rarity, hunts;
  };
  const Setting settings[] = {
      {daily(1), 200, 500},
      {daily(2), 2000, 100},
      {daily(8), 200, 300},
      {daily(300), 5, 300},
      {calendar("on one day", 12, [](int) { return 0; }), 20, 1000},
      {monthly(12), 2, 1000},
      {calendar("in bursts", 20, [](int at) { return at / 5 * 30; }), 20, 500},
      {with_a_gap(), 20, 500},
  };

  std::mt19937 random(1);
  for (double confidence : {0.5, 0.8, 0.95, 0.99}) {
    Tally overall;
    for (const auto &[calendar, rarity, hunts] : settings) {
      std::vector<nightly::Build> builds = builds_on(calendar);
      int64_t size = builds.size();
      Tally tally;
      for (int round = 0; round < hunts; round++) {
        Archive archive{size, draw_start(calendar.days, random), draw_rate(rarity, random)};
        for (int count = 0; count < size / 8; count++) archive.broken.insert(random() % size);
        nightly::Report report =
            hunt(nightly::Search(builds, rarity), archive, confidence, random).report;
        tally.add(report, archive.first_faulty);
        overall.add(report, archive.first_faulty);
      }
      tally.print(calendar.name, size, confidence);
      EXPECT(tally.is_as_it_said());
    }
    EXPECT(overall.is_as_it_said());
  }
}

// Hunts a fault of one rate, which is as likely to be in one build as another.
static Tally hunt_at_rate(const Calendar &calendar, double crash_rate, int rarity,
                          double confidence, int hunts) {
  std::mt19937 random(2);
  std::vector<nightly::Build> builds = builds_on(calendar);
  Tally tally;
  for (int round = 0; round < hunts; round++) {
    Archive archive{int64_t(builds.size()), int64_t(random() % builds.size()), crash_rate};
    tally.add(hunt(nightly::Search(builds, rarity), archive, confidence, random).report,
              archive.first_faulty);
  }
  std::printf("rate %g, rarity %d, ", crash_rate, rarity);
  tally.print(calendar.name, builds.size(), confidence);
  return tally;
}

// README.md advises evenly spaced dates, and a rarity of four times the runs between crashes.
static void a_rarity_with_room_to_spare_is_honest_for_one_fault() {
  for (double confidence : {0.95, 0.99}) {
    for (double crash_rate : {0.1, 0.3, 1.0}) {
      for (const Calendar &even : {daily(2), daily(12), monthly(2), monthly(4), monthly(12)}) {
        EXPECT(!hunt_at_rate(even, crash_rate, 40, confidence, 500).is_overconfident());
      }
    }
  }
}

// These are the two cases in which README.md says that 95% is too high, and by how much.
static void the_known_shortfalls_get_no_worse() {
  EXPECT(hunt_at_rate(daily(8), 0.005, 200, 0.95, 200).wrong <= 60);
  EXPECT(hunt_at_rate(with_a_gap(), 0.02, 200, 0.95, 200).wrong <= 100);
}

int main() {
  the_confidence_is_exact_on_average();
  a_rarity_with_room_to_spare_is_honest_for_one_fault();
  the_known_shortfalls_get_no_worse();
}
