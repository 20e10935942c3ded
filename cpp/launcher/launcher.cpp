// A small launcher, which hunts a crash in a made-up archive. It saves after every trial, so it can
// be stopped at any time and run again to carry on. Its main loop is `hunt`.
#include <charconv>
#include <cmath>
#include <cstdio>
#include <cstring>

#include "archive.hpp"
#include "history_file.hpp"
#include "nightly.hpp"

constexpr double wanted_confidence = 0.95;

struct Options {
  std::string path;
  size_t max_trials = SIZE_MAX;
  std::optional<int64_t> stray_rarity;  // Without one, a history keeps its own.
};

// Resumes a saved search, or else begins one, with the setting from the command line.
static nightly::Search make_search(const std::optional<std::string> &saved,
                                   const std::vector<nightly::Build> &builds,
                                   const Options &options) {
  nightly::Search search = saved ? nightly::Search::resume(*saved) : nightly::Search(builds);

  // Trials name builds by position, so they only make sense for the very same list.
  if (search.builds() != builds) throw std::runtime_error("that's another archive's history");
  if (options.stray_rarity) search.set_stray_rarity(options.stray_rarity);
  return search;
}

// Returns the file's search, once no other launcher has it. With no file and nothing to save, it
// returns a new search and makes no file.
static nightly::Search open_search(HistoryFile &file, const std::vector<nightly::Build> &builds,
                                   const Options &options) {
  // The lock is on the history itself, so a new one is written before its first trial. It's then
  // read like any other, since another launcher may have begun it first.
  bool will_save = options.max_trials > 0 || options.stray_rarity;
  if (will_save && !file.exists()) file.begin(make_search(std::nullopt, builds, options).save());

  std::optional<std::string> saved;
  if (will_save || file.exists()) saved = file.wait_for_turn();
  nightly::Search search = make_search(saved, builds, options);

  // The setting is saved at once, since there may be no trial left to make.
  if (options.stray_rarity) file.save(search.save());
  return search;
}

// Tells the made-up archive which builds were already fetched, and how often to make strays.
static void match_archive(Archive &archive, const nightly::Search &search) {
  for (nightly::Trial trial : search.history()) archive.downloaded.insert(trial.build);
  if (search.stray_rarity()) archive.stray_rate = 1.0 / *search.stray_rarity();
}

static void print_trial(size_t number, const nightly::Build &build, nightly::Outcome outcome) {
  const char *word = outcome == nightly::Outcome::crash   ? "crash"
                     : outcome == nightly::Outcome::clean ? "clean"
                                                          : "unusable";
  std::printf("%3zu. %s: %s\n", number, build.name.c_str(), word);
}

static void print_build(const char *label, const nightly::Build &build) {
  std::printf("%s: %s (%04d-%02d-%02d)\n", label, build.name.c_str(), int(build.date.year),
              int(build.date.month), int(build.date.day));
}

static void print_report(const nightly::Search &search) {
  nightly::Report report = search.report(wanted_confidence);
  std::vector<nightly::Build> builds = search.builds();
  std::optional<int64_t> stray_rarity = search.stray_rarity();

  // The confidence is rounded down, so that 99.6% doesn't read as certain.
  std::printf("%s after %zu trials, with %.0f%% confidence.\n",
              report.is_settled ? "Settled" : "Paused", search.history().size(),
              std::floor(report.confidence * 100));
  if (report.last_good) print_build("Last good", builds[*report.last_good]);
  else std::puts("The fault may be older than every build.");
  if (report.first_bad) print_build("First bad", builds[*report.first_bad]);
  else if (stray_rarity) std::puts("It may be that no build has the fault.");
  else std::puts("Nothing has crashed, so it may be that no build has the fault.");

  if (report.crash_rate) {
    std::printf("About %.0f%% of runs crash%s.\n", *report.crash_rate * 100,
                stray_rarity ? ", not counting strays" : "");
  }
  if (stray_rarity) {
    std::printf("Crashes put down as strays: %lld (allowing for one run in %lld)\n",
                (long long)report.strays, (long long)*stray_rarity);
  }
}

// Asks for a build, runs it, records what happened and saves, until the range is settled.
static void hunt(nightly::Search &search, Archive &archive, HistoryFile &file, size_t max_trials) {
  std::vector<nightly::Build> builds = search.builds();
  for (size_t done = 0; done < max_trials && !search.report(wanted_confidence).is_settled; done++) {
    // A range that isn't settled has a usable build in it, so there's always a suggestion.
    int64_t build = search.next_trial(archive.quotes(), archive.run_minutes).value().build;

    // The trial's number decides its luck, so a hunt goes the same way wherever it's paused.
    size_t number = search.history().size() + 1;
    std::mt19937 random(number);
    nightly::Outcome outcome = archive.run(build, random);

    search.record(build, outcome);
    file.save(search.save());
    print_trial(number, builds[build], outcome);
  }
}

static void run(const Options &options) {
  // The fault came in with build 58, which won't start, and crashes one run in four.
  Archive archive{90, 58, 0.25, {20, 44, 58}};
  HistoryFile file(options.path);
  nightly::Search search = open_search(file, nightlies(archive.size), options);
  match_archive(archive, search);

  hunt(search, archive, file, options.max_trials);
  print_report(search);
}

template <class Number>
static bool parse_number(const char *text, Number &number) {
  const char *end = text + std::strlen(text);
  std::from_chars_result parsed = std::from_chars(text, end, number);
  return parsed.ec == std::errc() && parsed.ptr == end;
}

static std::optional<Options> parse_options(int count, char **arguments) {
  Options options;
  std::vector<const char *> rest;
  for (int at = 1; at < count; at++) {
    if (std::strcmp(arguments[at], "--strays") != 0) {
      if (arguments[at][0] == '-') return std::nullopt;
      rest.push_back(arguments[at]);
    } else if (++at == count || !parse_number(arguments[at], options.stray_rarity.emplace())) {
      return std::nullopt;
    }
  }

  if (rest.size() != 1 && !(rest.size() == 2 && parse_number(rest[1], options.max_trials))) {
    return std::nullopt;
  }
  options.path = rest[0];
  return options;
}

int main(int count, char **arguments) {
  std::optional<Options> options = parse_options(count, arguments);
  if (!options) {
    std::fputs("usage: launcher [--strays N] HISTORY_FILE [MAX_TRIALS]\n", stderr);
    return 2;
  }

  try {
    run(*options);
  } catch (const std::exception &error) {
    std::fprintf(stderr, "launcher: %s\n", error.what());
    return 1;
  }
}
