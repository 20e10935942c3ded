// A small launcher, which hunts a crash in a made-up archive. It saves after every trial, so it can
// be stopped at any time and run again to carry on.
#include <charconv>
#include <cmath>
#include <cstdio>
#include <cstring>

#include "archive.hpp"
#include "history_file.hpp"
#include "nightly.hpp"

constexpr double wanted_confidence = 0.95;

static nightly::Search open_search(HistoryFile &file, const std::vector<nightly::Build> &builds) {
  nightly::Search search = nightly::Search::resume(file.wait_for_turn());

  // Trials name builds by position, so they only make sense for the very same list.
  if (search.builds() != builds) throw std::runtime_error("that's another archive's history");
  return search;
}

static void print_build(const char *label, const nightly::Build &build) {
  std::printf("%s: %s (%04d-%02d-%02d)\n", label, build.name.c_str(), int(build.date.year),
              int(build.date.month), int(build.date.day));
}

static void print_report(const nightly::Search &search) {
  nightly::Report report = search.report(wanted_confidence);
  std::vector<nightly::Build> builds = search.builds();
  std::optional<int64_t> stray_rarity = search.stray_rarity();

  // The confidence is rounded down, so that 99.6% doesn't read as certain.
  std::printf("%s after %zu trials, with %.0f%% confidence.\n",
              report.is_settled ? "Settled" : "Paused", search.history().size(),
              std::floor(report.confidence * 100));
  if (report.last_good) print_build("Last good", builds[*report.last_good]);
  else std::puts("The fault may be older than every build.");
  if (report.first_bad) print_build("First bad", builds[*report.first_bad]);
  else if (stray_rarity) std::puts("It may be that no build has the fault.");
  else std::puts("Nothing has crashed, so it may be that no build has the fault.");

  if (report.crash_rate) {
    std::printf("About %.0f%% of runs crash%s.\n", *report.crash_rate * 100,
                stray_rarity ? ", not counting strays" : "");
  }
  if (stray_rarity) {
    std::printf("Crashes put down as strays: %lld (allowing for one run in %lld)\n",
                (long long)report.strays, (long long)*stray_rarity);
  }
}

static void hunt(const std::string &path, size_t max_trials, std::optional<int64_t> stray_rarity) {
  // The fault came in with build 58, which won't start, and crashes one run in four.
  Archive archive{90, 58, 0.25, {20, 44, 58}};
  std::vector<nightly::Build> builds = nightlies(archive.size);
  HistoryFile file(path);

  // The lock is on the history itself, so a new one is written before its first trial.
  if (!file.exists()) {
    nightly::Search fresh(builds);
    fresh.set_stray_rarity(stray_rarity);
    if (max_trials == 0 && !stray_rarity) return print_report(fresh);
    file.begin(fresh.save());
  }

  nightly::Search search = open_search(file, builds);
  for (nightly::Trial trial : search.history()) archive.downloaded.insert(trial.build);

  // The setting is saved at once, since there may be no trial left to make.
  if (stray_rarity) {
    search.set_stray_rarity(stray_rarity);
    file.save(search.save());
  }
  if (search.stray_rarity()) archive.stray_rate = 1.0 / *search.stray_rarity();

  for (size_t done = 0; done < max_trials && !search.report(wanted_confidence).is_settled; done++) {
    // A range that isn't settled has a usable build in it, so there's always a suggestion.
    int64_t build = search.next_trial(archive.quotes(), archive.run_minutes).value().build;
    size_t number = search.history().size() + 1;
    std::mt19937 random(number);
    nightly::Outcome outcome = archive.run(build, random);
    search.record(build, outcome);
    file.save(search.save());

    const char *word = outcome == nightly::Outcome::crash   ? "crash"
                       : outcome == nightly::Outcome::clean ? "clean"
                                                            : "unusable";
    std::printf("%3zu. %s: %s\n", number, builds[build].name.c_str(), word);
  }

  print_report(search);
}

template <class Number>
static bool parse_number(const char *text, Number &number) {
  const char *end = text + std::strlen(text);
  std::from_chars_result parsed = std::from_chars(text, end, number);
  return parsed.ec == std::errc() && parsed.ptr == end;
}

struct Options {
  std::string path;
  size_t max_trials = SIZE_MAX;
  std::optional<int64_t> stray_rarity;  // Without one, a history keeps its own.
};

static std::optional<Options> parse_options(int count, char **arguments) {
  Options options;
  std::vector<const char *> rest;
  for (int at = 1; at < count; at++) {
    if (std::strcmp(arguments[at], "--strays") != 0) {
      if (arguments[at][0] == '-') return std::nullopt;
      rest.push_back(arguments[at]);
    } else if (++at == count || !parse_number(arguments[at], options.stray_rarity.emplace())) {
      return std::nullopt;
    }
  }

  if (rest.size() != 1 && !(rest.size() == 2 && parse_number(rest[1], options.max_trials))) {
    return std::nullopt;
  }
  options.path = rest[0];
  return options;
}

int main(int count, char **arguments) {
  std::optional<Options> options = parse_options(count, arguments);
  if (!options) {
    std::fputs("usage: launcher [--strays N] HISTORY_FILE [MAX_TRIALS]\n", stderr);
    return 2;
  }

  try {
    hunt(options->path, options->max_trials, options->stray_rarity);
  } catch (const std::exception &error) {
    std::fprintf(stderr, "launcher: %s\n", error.what());
    return 1;
  }
}
