// Tests each call of cpp/nightly.hpp, as a C++ program sees it.
#include <cfloat>
#include <cmath>
#include <thread>

#include "launcher/archive.hpp"
#include "nightly.hpp"
#include "support/expect.hpp"

using nightly::Outcome;
using nightly::Search;

#define EXPECT_REFUSED(call, words) EXPECT(refusal([&] { call; }).find(words) != std::string::npos)

template <class Call>
static std::string refusal(Call call) {
  try {
    call();
  } catch (const nightly::Error &error) {
    return error.what();
  }
  return "";
}

static void trials_are_kept() {
  Search search(nightlies(3));
  search.record(2, Outcome::crash);
  search.record(2, Outcome::clean);
  search.record(0, Outcome::unusable);

  Search moved = std::move(search);
  EXPECT(moved.builds().at(2).name == "build 2" && moved.builds().at(2).date.day == 3);
  EXPECT(moved.history().size() == 3 && moved.history()[2].outcome == Outcome::unusable);
  EXPECT(moved.runs().at(2).crashes == 1 && moved.runs().at(2).clean == 1);
  EXPECT_REFUSED(search.runs(), "moved");
}

static void only_a_crash_rules_a_build_out() {
  Search search(nightlies(3));
  search.record(0, Outcome::clean);
  search.record(1, Outcome::crash);

  std::vector<double> chances = search.chances();
  EXPECT(chances.size() == 4 && 0 < chances[0] && chances[0] < chances[1]);
  EXPECT(chances[2] == 0 && chances[3] == 0);
}

static void an_unusable_build_stays_in_the_range() {
  Search search(nightlies(4));
  nightly::Report report = search.report(0.95);
  EXPECT(!report.last_good && !report.first_bad && !report.crash_rate && !report.is_settled);

  search.record(2, Outcome::unusable);
  for (int run = 0; run < 10; run++) {
    search.record(1, Outcome::clean);
    search.record(3, Outcome::crash);
  }
  report = search.report(0.95);
  EXPECT(report.last_good == 1 && report.first_bad == 3 && report.is_settled);
  EXPECT(report.confidence > 0.999 && report.crash_rate > 0.8);
}

static void quotes_steer_the_next_trial() {
  Search search(nightlies(3));
  EXPECT(search.next_trial({5, 5, 5}, 1).value().build == 1);
  EXPECT(search.next_trial({5, 5, 0}, 1).value().build == 2);

  nightly::Suggestion plan = search.next_trial({5, 5, 5}, 1).value();
  EXPECT(plan.max_runs == 8 && 11.74 < plan.minutes && plan.minutes < 11.75);

  for (int build = 0; build < 3; build++) search.record(build, Outcome::unusable);
  EXPECT(!search.next_trial({5, 5, 5}, 1));
}

static void a_saved_search_resumes() {
  Search search(nightlies(3));
  search.record(2, Outcome::crash);
  search.record(0, Outcome::unusable);
  for (int run = 0; run < 7; run++) search.record(1, Outcome::clean);

  std::string saved = search.save();
  Search resumed = Search::resume(saved);
  EXPECT(resumed.runs().at(1).clean == 7 && resumed.history().size() == 9);
  EXPECT(resumed.chances() == search.chances() && resumed.save() == saved);

  EXPECT_REFUSED(Search::resume(saved.substr(0, saved.size() - 1)), "can't be read");
  EXPECT_REFUSED(Search::resume("\xff"), "can't be read");
  EXPECT_REFUSED(Search::resume(""), "can't be read");
}

static void the_stray_rarity_is_kept() {
  Search search(nightlies(3));
  EXPECT(!search.stray_rarity());
  search.set_stray_rarity(100);
  for (int64_t bad : {1L, 1000001L, -5L, 0L, (1L << 32) + 50}) {
    EXPECT_REFUSED(search.set_stray_rarity(bad), "strays must come in");
  }
  EXPECT(search.stray_rarity() == 100 && Search::resume(search.save()).stray_rarity() == 100);

  search.set_stray_rarity(std::nullopt);
  EXPECT(!search.stray_rarity());
}

static void a_report_counts_the_strays() {
  Search search(nightlies(2));
  for (int run = 0; run < 100; run++) {
    search.record(0, run < 3 ? Outcome::crash : Outcome::clean);
    search.record(1, Outcome::crash);
  }
  EXPECT(search.report(0.95).first_bad == 0 && search.report(0.95).strays == 0);

  search.set_stray_rarity(100);
  nightly::Report report = search.report(0.95);
  EXPECT(report.last_good == 0 && report.first_bad == 1 && report.strays == 3);
}

static void a_range_can_be_asked_for_by_size() {
  Search search(nightlies(10));
  const int clean_runs[] = {0, 10, 4, 3, 3, 6};
  for (int build = 0; build < 6; build++) {
    for (int run = 0; run < clean_runs[build]; run++) search.record(build, Outcome::clean);
  }
  for (int run = 0; run < 2; run++) search.record(5, Outcome::crash);
  const std::string saved = search.save();

  nightly::Report report = search.report_likeliest(3);
  EXPECT(report.last_good == 2 && report.first_bad == 5 && !report.is_settled && !report.strays);
  EXPECT(std::abs(report.confidence - 0.8462) < 5e-5);
  EXPECT(std::abs(report.crash_rate.value() - 0.1760) < 5e-5);
  for (int64_t size : {int64_t(6), (int64_t(1) << 32) + 1, INT64_MAX}) {
    report = search.report_likeliest(size);
    EXPECT(!report.last_good && report.first_bad == 5 && report.confidence == 1);
  }

  EXPECT_REFUSED(search.report_likeliest(0), "1 or more starts");
  EXPECT_REFUSED(search.report_likeliest(-1), "1 or more starts");
  EXPECT_REFUSED(Search(nightlies(10)).report_likeliest(3), "a range as short as 3 starts");
  EXPECT(search.save() == saved);
}

static void a_hopeless_short_range_is_refused() {
  Search search(nightlies(10));
  search.set_stray_rarity(100);
  for (int run = 0; run < 30; run++) {
    for (int build : {1, 5, 9}) search.record(build, Outcome::clean);
  }
  for (int run = 0; run < 10; run++) {
    for (int build : {5, 9}) search.record(build, Outcome::crash);
  }

  EXPECT(refusal([&] { search.report_likeliest(3); }) ==
         "a single start is likelier than any range as short as 3 starts that the runs so far can "
         "back up, so try a larger K");
  EXPECT(search.report_likeliest(4).last_good == 1 && search.report_likeliest(4).first_bad == 5);
}

static void extreme_costs_give_the_usual_trial() {
  Search search(nightlies(4));
  EXPECT(search.next_trial({0, 0, 0, 0}, 1).value().build == 1);
  EXPECT(search.next_trial({0, 0, 0, 0}, 1e-310).value().build == 1);

  nightly::Suggestion plan = search.next_trial({1e308, 1e308, 1e308, 1e308}, 1e308).value();
  EXPECT(plan.build == 1 && plan.minutes == DBL_MAX);
}

static void every_argument_reaches_the_library_whole() {
  std::string name("a\0\"\xc3\xa9", 5);
  Search search({{name, {0, 1, 1}}, {"a", {9999, 12, 31}}}, INT64_MAX);
  EXPECT(search.save().find("\"rarity\":9223372036854775807") != std::string::npos);

  std::vector<nightly::Build> builds = Search::resume(search.save()).builds();
  EXPECT(builds.at(0).name == name && builds.at(1).name == "a");
  nightly::Date last = builds.at(1).date;
  EXPECT(last.year == 9999 && last.month == 12 && last.day == 31);
  EXPECT_REFUSED(search.record(int64_t(1) << 32, Outcome::crash), "there's no build 4294967296");
}

// Position 0 mustn't be taken for none, at either end.
static void a_report_can_name_build_0() {
  Search search(nightlies(2));
  for (int run = 0; run < 10; run++) {
    search.record(0, Outcome::clean);
    search.record(1, Outcome::crash);
  }
  nightly::Report report = search.report(0.5);
  EXPECT(report.last_good == 0 && std::abs(report.confidence - search.chances()[1]) < 1e-12);

  search.record(0, Outcome::crash);
  EXPECT(!search.report(0.5).last_good && search.report(0.5).first_bad == 0);
}

// Each thread reads the shared search, records in a copy of its own, and is refused in its own way.
static void threads_can_read_one_search_at_once() {
  Search search(nightlies(30));
  search.record(20, Outcome::crash);
  for (int run = 0; run < 50; run++) search.record(10, Outcome::clean);

  const std::vector<double> quotes(30, 5), chances = search.chances();
  const int64_t next = search.next_trial(quotes, 1).value().build;
  const double confidence = search.report(0.5).confidence;

  std::vector<std::thread> threads;
  for (int number = 0; number < 4; number++) {
    threads.emplace_back([&, number] {
      for (int round = 0; round < 200; round++) {
        EXPECT(search.chances() == chances && search.report(0.5).confidence == confidence);
        EXPECT(search.next_trial(quotes, 1).value().build == next);
        EXPECT(search.report_likeliest(10).last_good == 10);

        Search own = Search::resume(search.save());
        own.record(number, Outcome::crash);
        EXPECT(own.history().size() == 52 && own.report(0.5).first_bad == number);

        if (number % 2) EXPECT_REFUSED(Search({{"a", {2026, 2, 30}}}), "isn't a valid Date");
        else EXPECT_REFUSED(own.record(0, Outcome(9)), "isn't of its type");
      }
    });
  }
  for (std::thread &thread : threads) thread.join();
  EXPECT(search.history().size() == 51);
}

static void bad_builds_throw() {
  EXPECT_REFUSED(Search(nightlies(0)), "there are no builds");
  EXPECT_REFUSED(Search(nightlies(2), 1), "the rarest crash");
  EXPECT_REFUSED(Search({{"b", {2026, 3, 2}}, {"a", {2026, 3, 1}}}), "build 1 is older");
  EXPECT_REFUSED(Search({{"a", {2026, 3, 1}}, {"a", {2026, 3, 2}}}), "build 1 has the name");
  EXPECT_REFUSED(Search({{"a", {2026, 2, 30}}}), "isn't a valid Date");
  EXPECT_REFUSED(Search({{"\xff", {2026, 3, 1}}}), "isn't of its type");
}

static void a_search_outlives_bad_arguments() {
  Search search(nightlies(3));
  search.record(2, Outcome::crash);
  EXPECT_REFUSED(search.record(3, Outcome::crash), "there's no build 3");
  EXPECT_REFUSED(search.record(0, Outcome(9)), "isn't of its type");
  EXPECT_REFUSED(search.report(95), "the confidence");
  EXPECT_REFUSED(search.next_trial({}, 1), "one quote for each build");
  EXPECT_REFUSED(search.next_trial({0, -1, 0}, 1), "to fetch build 1");
  EXPECT_REFUSED(search.next_trial({0, 0, 0}, 0), "for a run");

  search.record(1, Outcome::clean);
  EXPECT(search.history().size() == 2);
}

int main() {
  trials_are_kept();
  only_a_crash_rules_a_build_out();
  an_unusable_build_stays_in_the_range();
  quotes_steer_the_next_trial();
  a_saved_search_resumes();
  the_stray_rarity_is_kept();
  a_report_counts_the_strays();
  a_range_can_be_asked_for_by_size();
  a_hopeless_short_range_is_refused();
  extreme_costs_give_the_usual_trial();
  every_argument_reaches_the_library_whole();
  a_report_can_name_build_0();
  threads_can_read_one_search_at_once();
  bad_builds_throw();
  a_search_outlives_bad_arguments();
}
