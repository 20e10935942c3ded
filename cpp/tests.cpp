// Tests the built library as a C++ program sees it.
#include "archive.hpp"
#include "expect.hpp"
#include "nightly.hpp"

using nightly::Outcome;
using nightly::Search;

#define EXPECT_REFUSED(call, words) EXPECT(refusal([&] { call; }).find(words) != std::string::npos)

template <class Call>
static std::string refusal(Call call) {
  try {
    call();
  } catch (const nightly::Error &error) {
    return error.what();
  }
  return "";
}

static void trials_are_kept() {
  Search search(nightlies(3));
  search.record(2, Outcome::crash);
  search.record(2, Outcome::clean);
  search.record(0, Outcome::unusable);

  Search moved = std::move(search);
  EXPECT(moved.builds().at(2).name == "build 2" && moved.builds().at(2).date.day == 3);
  EXPECT(moved.history().size() == 3 && moved.history()[2].outcome == Outcome::unusable);
  EXPECT(moved.runs().at(2).crashes == 1 && moved.runs().at(2).clean == 1);
  EXPECT_REFUSED(search.runs(), "moved");
}

static void only_a_crash_rules_a_build_out() {
  Search search(nightlies(3));
  search.record(0, Outcome::clean);
  search.record(1, Outcome::crash);

  std::vector<double> chances = search.chances();
  EXPECT(chances.size() == 4 && 0 < chances[0] && chances[0] < chances[1]);
  EXPECT(chances[2] == 0 && chances[3] == 0);
}

static void an_unusable_build_stays_in_the_range() {
  Search search(nightlies(4));
  nightly::Report report = search.report(0.95);
  EXPECT(!report.last_good && !report.first_bad && !report.crash_rate && !report.is_settled);

  search.record(2, Outcome::unusable);
  for (int run = 0; run < 10; run++) {
    search.record(1, Outcome::clean);
    search.record(3, Outcome::crash);
  }
  report = search.report(0.95);
  EXPECT(report.last_good == 1 && report.first_bad == 3 && report.is_settled);
  EXPECT(report.confidence > 0.999 && report.crash_rate > 0.8);
}

static void quotes_steer_the_next_trial() {
  Search search(nightlies(3));
  EXPECT(search.next_trial({5, 5, 5}, 1).value().build == 1);
  EXPECT(search.next_trial({5, 5, 0}, 1).value().build == 2);

  nightly::Suggestion plan = search.next_trial({5, 5, 5}, 1).value();
  EXPECT(plan.max_runs == 8 && 11.74 < plan.minutes && plan.minutes < 11.75);

  for (int build = 0; build < 3; build++) search.record(build, Outcome::unusable);
  EXPECT(!search.next_trial({5, 5, 5}, 1));
}

static void a_saved_search_resumes() {
  Search search(nightlies(3));
  search.record(2, Outcome::crash);
  search.record(0, Outcome::unusable);
  for (int run = 0; run < 7; run++) search.record(1, Outcome::clean);

  std::string saved = search.save();
  Search resumed = Search::resume(saved);
  EXPECT(resumed.runs().at(1).clean == 7 && resumed.history().size() == 9);
  EXPECT(resumed.chances() == search.chances() && resumed.save() == saved);

  EXPECT_REFUSED(Search::resume(saved.substr(0, saved.size() - 1)), "can't be read");
  EXPECT_REFUSED(Search::resume("\xff"), "can't be read");
  EXPECT_REFUSED(Search::resume(""), "can't be read");
}

static void bad_builds_throw() {
  EXPECT_REFUSED(Search(nightlies(0)), "there are no builds");
  EXPECT_REFUSED(Search(nightlies(2), 1), "the rarest crash");
  EXPECT_REFUSED(Search({{"b", {2026, 3, 2}}, {"a", {2026, 3, 1}}}), "build 1 is older");
  EXPECT_REFUSED(Search({{"a", {2026, 3, 1}}, {"a", {2026, 3, 2}}}), "build 1 has the name");
  EXPECT_REFUSED(Search({{"a", {2026, 2, 30}}}), "isn't a valid Date");
  EXPECT_REFUSED(Search({{"\xff", {2026, 3, 1}}}), "isn't of its type");
}

static void a_search_outlives_bad_arguments() {
  Search search(nightlies(3));
  search.record(2, Outcome::crash);
  EXPECT_REFUSED(search.record(3, Outcome::crash), "there's no build 3");
  EXPECT_REFUSED(search.record(0, Outcome(9)), "isn't of its type");
  EXPECT_REFUSED(search.report(95), "the confidence");
  EXPECT_REFUSED(search.next_trial({}, 1), "one quote for each build");
  EXPECT_REFUSED(search.next_trial({0, -1, 0}, 1), "to fetch build 1");
  EXPECT_REFUSED(search.next_trial({0, 0, 0}, 0), "for a run");

  search.record(1, Outcome::clean);
  EXPECT(search.history().size() == 2);
}

int main() {
  trials_are_kept();
  only_a_crash_rules_a_build_out();
  an_unusable_build_stays_in_the_range();
  quotes_steer_the_next_trial();
  a_saved_search_resumes();
  bad_builds_throw();
  a_search_outlives_bad_arguments();
}
