// Draws faults, and counts how often their ranges are right, for the tests of the confidence.
#pragma once

#include <algorithm>
#include <cmath>
#include <cstdio>

#include "whole_hunt.hpp"

// How often ranges were wrong, and how often their confidences said that they would be.
struct Tally {
  int hunts = 0, wrong = 0;
  double expected_wrong = 0, variance = 0;

  void add(const nightly::Report &report, int64_t start) {
    hunts++;
    wrong += !includes(report, start);
    expected_wrong += 1 - report.confidence;
    variance += report.confidence * (1 - report.confidence);
  }

  // The 1 is for a count that's too small to follow the normal curve.
  double margin() const { return 3.5 * std::sqrt(variance) + 1; }
  bool is_overconfident() const { return wrong > expected_wrong + margin(); }
  bool is_as_it_said() const { return std::abs(wrong - expected_wrong) <= margin(); }

  void print(const char *name, size_t builds, double confidence) const {
    std::printf("%zu builds %s, at %g: %d of %d wrong, %.1f expected\n", builds, name, confidence,
                wrong, hunts, expected_wrong);
    std::fflush(stdout);
  }
};

// These two draw a fault with the chances that NOTES.md gives it before any trial.
inline int64_t draw_start(const std::vector<int> &days, std::mt19937 &random) {
  double span = days.back() - days.front();
  double average_gap = days.size() == 1 ? 0 : span / (days.size() - 1);
  double outside = std::max({span / 20, average_gap, 1.0});
  std::vector<double> totals{outside};
  for (size_t at = 1; at < days.size(); at++) {
    totals.push_back(totals.back() + std::max(days[at] - days[at - 1], 1));
  }
  double point = random() / 4294967296.0 * (totals.back() + outside);
  return std::upper_bound(totals.begin(), totals.end(), point) - totals.begin();
}

inline double draw_rate(int rarity, std::mt19937 &random) {
  int steps = std::ceil(std::log(0.95 * rarity) / std::log(1 / 0.8));
  return 0.95 * std::pow(0.8, random() % (steps + 1));
}
