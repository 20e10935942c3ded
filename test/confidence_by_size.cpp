// Tests the confidence of ranges that are asked for by size, in unfinished hunts.
#include "support/drawn_faults.hpp"

using nightly::Search;

// Returns nothing if the runs can't back up a range that short, or only too unlikely a one.
static std::optional<nightly::Report> likeliest(const Search &search, int64_t max_starts) {
  try {
    return search.report_likeliest(max_starts);
  } catch (const nightly::Error &error) {
    std::string message = error.what();
    EXPECT(message.find("the runs so far can't back up a range as short as") == 0 ||
           message.find("a single start is likelier") == 0);
    return std::nullopt;
  }
}

static void expect_exact_after(int trials, std::optional<int64_t> stray_rarity) {
  const Setting setting{daily(12), 20, stray_rarity};
  std::mt19937 random(4);
  std::pair<int, Tally> tallies[] = {{1, {}}, {3, {}}, {6, {}}};
  for (int round = 0; round < 2000; round++) {
    Archive archive = setting.draw_archive(/*broken_one_in=*/12, random);
    Search search = setting.new_search();
    for (int trial = 0; trial < trials; trial++) {
      int64_t build = search.next_trial(archive.quotes(), archive.run_minutes).value().build;
      search.record(build, archive.run(build, random));
    }

    for (auto &[size, tally] : tallies) {
      if (auto report = likeliest(search, size)) tally.add(*report, archive.first_faulty);
    }
  }

  for (const auto &[size, tally] : tallies) {
    std::printf("at most %d starts after %d trials: %d of %d wrong, %.1f expected\n", size, trials,
                tally.wrong, tally.hunts, tally.expected_wrong);
    EXPECT(tally.hunts >= 100 && tally.is_as_it_said());
  }
}

int main() {
  for (int trials : {15, 40}) {
    expect_exact_after(trials, std::nullopt);
    expect_exact_after(trials, 30);
  }
}
