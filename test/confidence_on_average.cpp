// Tests that the range is right about as often as it says, on calendars of every kind.
#include "support/drawn_faults.hpp"

int main() {
  const std::vector<Batch> batches = {
      {{daily(1), 200}, 500},
      {{daily(2), 2000}, 100},
      {{daily(8), 200}, 300},
      {{daily(300), 5}, 300},
      {{calendar("on one day", 12, [](int) { return 0; }), 20}, 1000},
      {{monthly(12), 2}, 1000},
      {{calendar("in bursts", 20, [](int at) { return at / 5 * 30; }), 20}, 500},
      {{with_a_gap(), 20}, 500},
  };

  std::mt19937 random(1);
  expect_exact_on_average(batches, /*broken_one_in=*/8, random);
}
