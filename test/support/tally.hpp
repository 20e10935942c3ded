// Counts how often ranges are right, for the tests of the confidence.
#pragma once

#include <cmath>
#include <cstdio>

#include "whole_hunt.hpp"

// How often ranges were wrong, and how often their confidences said that they would be.
struct Tally {
  int hunts = 0, wrong = 0;
  double expected_wrong = 0, variance = 0;

  void add(const nightly::Report &report, int64_t start) {
    hunts++;
    wrong += !includes(report, start);
    expected_wrong += 1 - report.confidence;
    variance += report.confidence * (1 - report.confidence);
  }

  // The 1 is for a count that's too small to follow the normal curve.
  double margin() const { return 3.5 * std::sqrt(variance) + 1; }
  bool is_overconfident() const { return wrong > expected_wrong + margin(); }
  bool is_as_it_said() const { return std::abs(wrong - expected_wrong) <= margin(); }

  void print(const char *name, size_t builds, double confidence) const {
    std::printf("%zu builds %s, at %g: %d of %d wrong, %.1f expected\n", builds, name, confidence,
                wrong, hunts, expected_wrong);
    std::fflush(stdout);
  }
};
