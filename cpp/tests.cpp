// Tests the built library as a C++ program sees it.
#include <cstdlib>
#include <iostream>

#include "archive.hpp"
#include "nightly.hpp"

using nightly::Outcome;
using nightly::Search;

#define EXPECT(condition) expect((condition), #condition, __LINE__)
#define EXPECT_REFUSED(call, words) EXPECT(refusal([&] { call; }).find(words) != std::string::npos)

static void expect(bool holds, const char *condition, int line) {
  if (holds) return;
  std::cerr << "tests.cpp:" << line << ": failed: " << condition << "\n";
  std::exit(1);
}

template <class Call>
static std::string refusal(Call call) {
  try {
    call();
  } catch (const nightly::Error &error) {
    return error.what();
  }
  return "";
}

static void trials_are_kept() {
  Search search(nightlies(3));
  search.record(2, Outcome::crash);
  search.record(2, Outcome::clean);
  search.record(0, Outcome::unusable);

  Search moved = std::move(search);
  EXPECT(moved.builds().at(2).name == "build 2" && moved.builds().at(2).date.day == 3);
  EXPECT(moved.history().size() == 3 && moved.history()[2].outcome == Outcome::unusable);
  EXPECT(moved.runs().at(2).crashes == 1 && moved.runs().at(2).clean == 1);
  EXPECT_REFUSED(search.runs(), "moved");
}

static void only_a_crash_rules_a_build_out() {
  Search search(nightlies(3));
  search.record(0, Outcome::clean);
  search.record(1, Outcome::crash);

  std::vector<double> chances = search.chances();
  EXPECT(chances.size() == 4 && 0 < chances[0] && chances[0] < chances[1]);
  EXPECT(chances[2] == 0 && chances[3] == 0);
}

static void an_unusable_build_stays_in_the_range() {
  Search search(nightlies(4));
  nightly::Report report = search.report(0.95);
  EXPECT(!report.last_good && !report.first_bad && !report.crash_rate && !report.is_settled);

  search.record(2, Outcome::unusable);
  for (int run = 0; run < 10; run++) {
    search.record(1, Outcome::clean);
    search.record(3, Outcome::crash);
  }
  report = search.report(0.95);
  EXPECT(report.last_good == 1 && report.first_bad == 3 && report.is_settled);
  EXPECT(report.confidence > 0.999 && report.crash_rate > 0.8);
}

static void quotes_steer_the_next_trial() {
  Search search(nightlies(3));
  EXPECT(search.next_trial({5, 5, 5}, 1).value().build == 1);
  EXPECT(search.next_trial({5, 5, 0}, 1).value().build == 2);
  EXPECT(search.next_trial({5, 5, 5}, 1).value().minutes == 6);

  for (int build = 0; build < 3; build++) search.record(build, Outcome::unusable);
  EXPECT(!search.next_trial({5, 5, 5}, 1));
}

static void a_saved_search_resumes() {
  Search search(nightlies(3));
  search.record(2, Outcome::crash);
  search.record(0, Outcome::unusable);
  for (int run = 0; run < 7; run++) search.record(1, Outcome::clean);

  std::string saved = search.save();
  Search resumed = Search::resume(saved);
  EXPECT(resumed.runs().at(1).clean == 7 && resumed.history().size() == 9);
  EXPECT(resumed.chances() == search.chances() && resumed.save() == saved);

  EXPECT_REFUSED(Search::resume(saved.substr(0, saved.size() - 1)), "can't be read");
  EXPECT_REFUSED(Search::resume("\xff"), "can't be read");
  EXPECT_REFUSED(Search::resume(""), "can't be read");
}

static void bad_builds_throw() {
  EXPECT_REFUSED(Search(nightlies(0)), "there are no builds");
  EXPECT_REFUSED(Search(nightlies(2), 1), "the rarest crash");
  EXPECT_REFUSED(Search({{"b", {2026, 3, 2}}, {"a", {2026, 3, 1}}}), "build 1 is older");
  EXPECT_REFUSED(Search({{"a", {2026, 3, 1}}, {"a", {2026, 3, 2}}}), "build 1 has the name");
  EXPECT_REFUSED(Search({{"a", {2026, 2, 30}}}), "isn't a valid Date");
  EXPECT_REFUSED(Search({{"\xff", {2026, 3, 1}}}), "isn't of its type");
}

static void a_search_outlives_bad_arguments() {
  Search search(nightlies(3));
  search.record(2, Outcome::crash);
  EXPECT_REFUSED(search.record(3, Outcome::crash), "there's no build 3");
  EXPECT_REFUSED(search.record(0, Outcome(9)), "isn't of its type");
  EXPECT_REFUSED(search.report(95), "the confidence");
  EXPECT_REFUSED(search.next_trial({}, 1), "one quote for each build");
  EXPECT_REFUSED(search.next_trial({0, -1, 0}, 1), "to fetch build 1");
  EXPECT_REFUSED(search.next_trial({0, 0, 0}, 0), "for a run");

  search.record(1, Outcome::clean);
  EXPECT(search.history().size() == 2);
}

struct Hunt {
  nightly::Report report;
  double minutes = 0;
};

// Follows the library's suggestions until its range is settled, at 95% confidence.
static Hunt hunt(Archive archive, std::mt19937 &random, bool quotes_honestly = true) {
  Search search(nightlies(archive.size));
  Hunt hunt;
  for (int trials = 0; !(hunt.report = search.report(0.95)).is_settled; trials++) {
    EXPECT(trials < 20000);
    std::vector<double> quotes = archive.quotes();
    std::vector<double> quoted = quotes_honestly ? quotes : std::vector<double>(archive.size, 0);
    int64_t build = search.next_trial(quoted, archive.run_minutes).value().build;
    hunt.minutes += quotes[build] + archive.run_minutes;
    search.record(build, archive.run(build, random));
  }
  return hunt;
}

static bool includes(const nightly::Report &report, int64_t start) {
  return report.last_good.value_or(-1) < start && start <= report.first_bad.value_or(start);
}

// A true 95% gives 190 right in 200, with a standard deviation of 3. This allows for two of those.
static void the_confidence_is_honest() {
  std::mt19937 random(1);
  for (double crash_rate : {0.02, 0.1, 0.5, 1.0}) {
    int right = 0;
    double minutes = 0;
    for (int round = 0; round < 200; round++) {
      Archive archive{60, int64_t(random() % 60), crash_rate};
      for (int count = 0; count < 6; count++) archive.broken.insert(random() % 60);
      Hunt result = hunt(archive, random);
      right += includes(result.report, archive.first_faulty);
      minutes += result.minutes;
    }
    std::cout << "rate " << crash_rate << ": " << right << " of 200 right, in " << minutes / 200
              << " minutes each\n";
    EXPECT(right >= 184);
  }
}

static void quotes_save_time() {
  std::mt19937 random(2);
  double with_quotes = 0, without = 0;
  for (int round = 0; round < 100; round++) {
    Archive archive{200, int64_t(random() % 200), 0.3};
    archive.download_minutes = 20;
    with_quotes += hunt(archive, random).minutes;
    without += hunt(archive, random, false).minutes;
  }
  std::cout << with_quotes / 100 << " minutes with quotes, " << without / 100 << " without\n";
  EXPECT(with_quotes < without * 0.8);
}

static void a_fault_outside_the_builds_is_reported_as_that() {
  std::mt19937 random(3);
  nightly::Report older = hunt({30, -5, 0.3}, random).report;
  EXPECT(!older.last_good && older.first_bad == 0);
  nightly::Report absent = hunt({30, 30, 0.3}, random).report;
  EXPECT(absent.last_good == 29 && !absent.first_bad);
}

// This is far more than any team would have: three centuries of nightlies, and a million trials.
static void a_huge_search_works() {
  std::mt19937 random(4);
  Archive archive{100000, 61234, 0.5};
  Search search(nightlies(archive.size));
  for (int64_t trial = 0; trial < 1000000; trial++) {
    search.record(trial % archive.size, archive.run(trial % archive.size, random));
  }

  Search resumed = Search::resume(search.save());
  EXPECT(resumed.history().size() == 1000000 && resumed.chances() == search.chances());
  EXPECT(resumed.report(0.99).last_good == 61233 && resumed.report(0.99).first_bad == 61234);
  EXPECT(resumed.next_trial(archive.quotes(), 1).value().build == 61233);
}

int main() {
  trials_are_kept();
  only_a_crash_rules_a_build_out();
  an_unusable_build_stays_in_the_range();
  quotes_steer_the_next_trial();
  a_saved_search_resumes();
  bad_builds_throw();
  a_search_outlives_bad_arguments();
  the_confidence_is_honest();
  quotes_save_time();
  a_fault_outside_the_builds_is_reported_as_that();
  a_huge_search_works();
}
