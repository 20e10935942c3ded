# nightly

A library for C++ that finds the nightly build in which an intermittent crash began. Your launcher
keeps the builds, quotes what each costs to fetch, and reports a crash, a clean run or an unusable
build. The library weighs every starting point and crash rate together, suggests the trial with the
most expected information per minute, and reports a likely range and its confidence.

## Build it, and try the launcher

```sh
stet release nightly.stet --lib c -o out
cc -O2 -c out/nightly_rt.c -o out/nightly_rt.o
cc -O2 -c out/nightly_try.c -o out/nightly_try.o
c++ -std=c++17 -O2 -Iout cpp/launcher.cpp out/*.o out/libnightly.a -pthread -o out/launcher

out/launcher out/hunt.json 20   # pauses after 20 trials
out/launcher out/hunt.json      # resumes
```

The launcher hunts in a made-up archive, where the fault came in with build 58, which won't start.
It ends with:

```
Settled after 73 trials, with 95% confidence.
Last good: build 57 (2026-03-02)
First bad: build 59 (2026-03-04)
About 26% of runs crash.
```

## Use it

Include cpp/nightly.hpp, and link as above.

```cpp
#include "nightly.hpp"

// These are yours.
std::vector<double> minutes_to_fetch_each_build();  // 0 for a build that's already here
nightly::Outcome fetch_and_run(int64_t build);      // crash, clean or unusable
void store(const std::string &history);             // for nightly::Search::resume

nightly::Report hunt() {
  nightly::Search search({{"a1f3", {2026, 3, 1}}, {"9c2e", {2026, 3, 2}}, {"77b0", {2026, 3, 5}}});
  while (!search.report(0.95).is_settled) {
    int64_t build = search.next_trial(minutes_to_fetch_each_build(), 1.5).value().build;
    search.record(build, fetch_and_run(build));
    store(search.save());
  }
  return search.report(0.95);
}
```

| Call | What it does |
|-|-|
| `Search(builds, rarity = 200)` | Begins with builds from oldest to newest, which other calls name by position. It allows for a crash as rare as one in `rarity` runs. |
| `next_trial(fetch_minutes, run_minutes)` | Suggests a build, or nothing if none is usable. Ask again after each run. |
| `record(build, outcome)` | Records a trial of any build, suggested or not. |
| `report(confidence)` | Says that the fault began after `last_good` and no later than `first_bad`. With no `last_good` it may be older than every build, and with no `first_bad` it may be in none. `is_settled` means that no usable build is left between them. |
| `chances()` | Gives each build's chance of being the first bad one, and last the chance that none is. |
| `save()`, `Search::resume(text)` | Write and read the builds and every trial, as JSON. |
| `builds()`, `history()`, `runs()` | Give the builds, the trials in order, and each build's crashes and clean runs. |

A bad argument or an unreadable history throws `nightly::Error`, and changes nothing.

- **Record only the crash that you're chasing.** One crash is taken as proof that a build has the fault.
- **Record the clean runs too,** or the crash looks more frequent than it is, and builds are cleared
  too soon. The same happens if the crash is rarer than `rarity` allows for.

With ten years of nightlies, a suggestion takes about 3 ms. With 100,000 builds and a million trials,
it takes 0.2 s, in a process of about 110 MB.

## What's proved

These hold for every call that returns. Running out of memory isn't covered.

- **One clean run never rules a build out.** A build's chance is zero only if an older build has
  crashed. The range leaves out older builds only after two clean runs, of `last_good` or of builds
  between it and `first_bad`.
- **An unusable build is no evidence.** Reporting one changes no chance, neither end of the range,
  and not its confidence.
- **The range never separates builds that weren't tested apart.** It ends at the oldest build that
  crashed, and begins after one that ran clean. A build that has never run is inside or outside the
  range together with the next one. It's settled exactly when no usable build is between its ends.
- **Trial counts survive exactly.** The counts are those of the trials recorded, and whatever is saved
  resumes as the same search. Storing the text is the launcher's job.
- **An unusable build is never suggested,** and there's a suggestion whenever a build is usable.

## What's only tested

- The sizes of the chances and of the confidence, that the range is the narrowest, and that the
  suggestion teaches the most per minute. These are compared with a slow, plain model. The chooser
  looks only one build ahead, so a whole search isn't always the shortest possible.
- That the confidence is honest. In simulated hunts among 60 builds, with crash rates from 2% to
  100%, a 95% range was right at least 96% of the time in 2,000 hunts at each rate. The tests repeat
  200 of each.
- That following the suggestions settles the range, and that a malformed history is refused.
- The C++ wrapper and the launcher.
