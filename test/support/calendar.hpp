// The dates of the builds that a test hunts among.
#pragma once

#include "expect.hpp"
#include "nightly.hpp"

// The day of each build, counting from the start of 2026.
struct Calendar {
  const char *name;
  std::vector<int> days;
};

template <class DayOf>
Calendar calendar(const char *name, int count, DayOf day_of) {
  Calendar made{name, {}};
  for (int at = 0; at < count; at++) made.days.push_back(day_of(at));
  return made;
}

inline Calendar daily(int count) {
  return calendar("daily", count, [](int at) { return at; });
}

inline Calendar monthly(int count) {
  return calendar("a month apart", count, [](int at) { return at * 30; });
}

inline Calendar with_a_gap() {
  return calendar("with a year's gap", 20, [](int at) { return at < 15 ? at : at + 365; });
}

inline std::vector<nightly::Build> builds_on(const Calendar &calendar) {
  const int month_days[] = {31, 28, 31, 30, 31, 30, 31, 31, 30, 31, 30, 31};
  std::vector<nightly::Build> builds;
  for (int days : calendar.days) {
    EXPECT(days < 2 * 365);  // This stops short of a leap year.
    int month = 0, day = days % 365;
    while (day >= month_days[month]) day -= month_days[month++];
    builds.push_back({std::to_string(builds.size()), {2026 + days / 365, month + 1, day + 1}});
  }
  return builds;
}
