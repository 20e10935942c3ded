// Draws faults just as the library weighs them. Over such faults the confidence is exact, so too
// few wrong ranges fail a test, as too many do.
#pragma once

#include <algorithm>

#include "calendar.hpp"
#include "tally.hpp"
#include "whole_hunt.hpp"

// These two draw a fault with the chances that NOTES.md gives it before any trial.
inline int64_t draw_start(const std::vector<int> &days, std::mt19937 &random) {
  double span = days.back() - days.front();
  double average_gap = days.size() == 1 ? 0 : span / (days.size() - 1);
  double outside = std::max({span / 20, average_gap, 1.0});
  std::vector<double> totals{outside};
  for (size_t at = 1; at < days.size(); at++) {
    totals.push_back(totals.back() + std::max(days[at] - days[at - 1], 1));
  }
  double point = random() / 4294967296.0 * (totals.back() + outside);
  return std::upper_bound(totals.begin(), totals.end(), point) - totals.begin();
}

inline double draw_rate(int rarity, std::mt19937 &random) {
  int steps = std::ceil(std::log(0.95 * rarity) / std::log(1 / 0.8));
  return 0.95 * std::pow(0.8, random() % (steps + 1));
}

// What a search is told. The faults and the strays that are drawn for it agree with that.
struct Setting {
  Calendar calendar;
  int rarity;
  std::optional<int64_t> stray_rarity = std::nullopt;

  nightly::Search new_search() const {
    nightly::Search search(builds_on(calendar), rarity);
    search.set_stray_rarity(stray_rarity);
    return search;
  }

  // Up to one build in `broken_one_in` won't start.
  Archive draw_archive(int broken_one_in, std::mt19937 &random) const {
    int64_t size = calendar.days.size();
    Archive archive{size, draw_start(calendar.days, random), draw_rate(rarity, random)};
    archive.stray_rate = stray_rarity ? 1.0 / *stray_rarity : 0;
    for (int at = 0; at < size / broken_one_in; at++) archive.broken.insert(random() % size);
    return archive;
  }
};

struct Batch {
  Setting setting;
  int hunts;
};

// At each of four confidences, every batch has to be as right as it said, and so do all together.
inline void expect_exact_on_average(const std::vector<Batch> &batches, int broken_one_in,
                                    std::mt19937 &random) {
  for (double confidence : {0.5, 0.8, 0.95, 0.99}) {
    Tally overall;
    for (const auto &[setting, hunts] : batches) {
      Tally tally;
      for (int round = 0; round < hunts; round++) {
        Archive archive = setting.draw_archive(broken_one_in, random);
        nightly::Report report = hunt(setting.new_search(), archive, confidence, random).report;
        tally.add(report, archive.first_faulty);
        overall.add(report, archive.first_faulty);
      }
      if (setting.stray_rarity) std::printf("strays 1 in %d, ", int(*setting.stray_rarity));
      tally.print(setting.calendar.name, setting.calendar.days.size(), confidence);
      EXPECT(tally.is_as_it_said());
    }
    EXPECT(overall.is_as_it_said());
  }
}
