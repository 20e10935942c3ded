# nightly

A library for C++ that finds the nightly build in which an intermittent crash began. Your launcher
keeps the builds, quotes what each costs to fetch, and reports a crash, a clean run or an unusable
build. The library weighs every starting point and crash rate together, suggests the trial with the
most expected information per minute, and reports a likely range and its confidence.

## Build it, and try the launcher

```sh
stet release nightly.stet --lib c -o out
cc -O2 -c out/nightly_rt.c -o out/nightly_rt.o
cc -O2 -c out/nightly_try.c -o out/nightly_try.o
c++ -std=c++17 -O2 -Iout cpp/launcher.cpp out/*.o out/libnightly.a -pthread -o out/launcher

out/launcher out/hunt.json 20   # pauses after 20 trials
out/launcher out/hunt.json      # resumes
```

The launcher hunts in a made-up archive, where the fault came in with build 58, which won't start.
It ends with:

```
Settled after 73 trials, with 95% confidence.
Last good: build 57 (2026-03-02)
First bad: build 59 (2026-03-04)
About 26% of runs crash.
```

## Use it

Include cpp/nightly.hpp, and link as above.

```cpp
#include "nightly.hpp"

// These are yours.
std::vector<double> minutes_to_fetch_each_build();  // 0 for a build that's already here
nightly::Outcome fetch_and_run(int64_t build);      // crash, clean or unusable
void store(const std::string &history);             // for nightly::Search::resume

nightly::Report hunt() {
  nightly::Search search({{"a1f3", {2026, 3, 1}}, {"9c2e", {2026, 3, 2}}, {"77b0", {2026, 3, 5}}});
  while (!search.report(0.95).is_settled) {
    int64_t build = search.next_trial(minutes_to_fetch_each_build(), 1.5).value().build;
    search.record(build, fetch_and_run(build));
    store(search.save());
  }
  return search.report(0.95);
}
```

| Call | What it does |
|-|-|
| `Search(builds, rarity = 200)` | Begins with builds from oldest to newest, which other calls name by position. It allows for a crash as rare as one in `rarity` runs, but leave it some room (see below). |
| `next_trial(fetch_minutes, run_minutes)` | Suggests a build, or nothing if none is usable. Ask again after each run. |
| `record(build, outcome)` | Records a trial of any build, suggested or not. |
| `report(confidence)` | Says that the fault began after `last_good` and no later than `first_bad`. With no `last_good` it may be older than every build, and with no `first_bad` it may be in none. `is_settled` means that no usable build is left between them. |
| `chances()` | Gives each build's chance of being the first bad one, and last the chance that none is. |
| `save()`, `Search::resume(text)` | Write and read the builds and every trial, as JSON. |
| `builds()`, `history()`, `runs()` | Give the builds, the trials in order, and each build's crashes and clean runs. |

A bad argument or an unreadable history throws `nightly::Error`, and changes nothing. Running out of
memory throws one too, with the message "Memory".

- **Record only the crash that you're chasing.** One crash is taken as proof that a build has the fault.
- **Record the clean runs too,** or the crash looks more frequent than it is, and builds are cleared
  too soon. The same happens if the crash is about as rare as `rarity` allows for, or rarer.
- **After resuming, check that `builds()` equals your own list.** Trials and quotes go by position,
  so if your archive has dropped an old nightly since, each would be taken for another build's.

With ten years of nightlies, a suggestion takes about 3 ms. With 100,000 builds and a million trials,
it takes 0.2 s, in a process of about 110 MB.

## How far to trust the confidence

The confidence is right on average, over faults of every rate down to one in `rarity` that are more
likely to begin after a longer gap between builds. For one particular fault it can be too high:

| The fault, in a random build unless one is named | `rarity` | A 95% range was right in |
|-|-|-|
| Crashes 2%, 10%, 50% or 100% of runs, among 60 nightlies | 200 | at least 95% of 2,000 hunts each |
| Crashes one run in 200, among 8 nightlies | 200 | **78%** of 2,000 hunts |
| The same | 800 | 96% of 1,000 hunts |
| Crashes 2% of runs, among 20 nightlies with a year's gap | 200 | **58%** of 2,000 hunts |
| Crashes 2% of runs, and is in the second of 30 nightlies | 200 | **89%** of 1,000 hunts |
| The same, with a year's gap just after that build | 200 | **8%** of 1,000 hunts |

So set `rarity` to about four times the runs that you expect between crashes. A low confidence, such
as 50%, overstates the case for a rare crash even with that much room.

A very long gap can settle the range almost by itself, and a larger `rarity` barely helps with that.
If the gap doesn't mean more changes, give the builds evenly spaced dates, at any spacing. Otherwise
ask for 99.9%, which was right in 999 of 1,000 hunts for the last row, and took 12 times the runs.

## What's proved

These are about the Stet library, and hold for every call that returns.

- **One clean run never rules a build out.** A build's chance is zero only if an older build has
  crashed. The range leaves out older builds only after two clean runs, of `last_good` or of builds
  between it and `first_bad`. A rare crash needs many more than two. How many depends on the sizes
  of the chances, which are only tested.
- **An unusable build is no evidence.** Reporting one changes no chance, neither end of the range,
  and neither its confidence nor its crash rate.
- **The range never separates builds that weren't tested apart.** It ends at the oldest build that
  crashed, and begins after one that ran clean. A build that has never run is inside or outside the
  range together with the next one. It's settled exactly when no usable build is between its ends.
- **The range is the narrowest** that those rules allow at the confidence asked for. Its confidence
  is 1 less the `chances()` of the older builds that it leaves out. The sizes of those chances are
  only tested.
- **Trial counts survive exactly.** The counts are those of the trials recorded, and whatever is saved
  resumes as the same search. Storing the text is the launcher's job.
- **An unusable build is never suggested,** and there's a suggestion whenever a build is usable.
- **No usable build's plan scores higher than the suggested one.** Every build has plans for 1, 2, 4
  and so on runs, up to `rarity`. Equal scores go to the shorter plan, and then to the older build.
  That a score measures information per minute is only tested.
- **A search's builds are in date order, and no two share a name,** also after resuming. A new search
  accepts every such list that isn't empty, with any `rarity` from 2 up.
- **The list of crash rates** goes from 95% down to one in `rarity`, however large that is. A rate is
  reported exactly when something has crashed, and is never above 95%. Its size is only tested.
- **No call panics,** as by an overflow or a bad index. Running out of memory isn't covered, and it
  isn't proved that every call ends.

## What's checked at run time

A date, a name's UTF-8 and an outcome are checked as they arrive from C++. A saved history is checked
as it's read.

## What's only tested

- The sizes of the chances and of the crash rate, and that the suggestion teaches the most per minute.
  These are compared with a slow, plain model, at any rarity, with gaps of up to centuries, and with
  costs from the smallest double to nearly the largest. Most of those searches have at most 8 builds,
  and three have 300. The chooser looks only one build ahead, so a whole search isn't always the
  shortest possible.
- That the confidence is right on average, and neither too high nor too low. That's tested at 50%, 80%,
  95% and 99%, with rarities from 2 to 2,000, among 1 to 300 builds that are daily, monthly, on one
  day, in bursts or split by a gap. The tests also repeat 200 hunts for the table's first, second and
  fourth rows, and try its advice with more frequent crashes, among daily and monthly builds.
- That following the suggestions settles the range, for rarities up to 1,000 and ordinary costs.
- That a malformed history is refused, and that `history()` gives every trial.
- The C++ wrapper, including several threads that read one search.
- The launcher, including several that share a history, one that's killed, and a history that's
  behind a link or is another archive's. It doesn't sync its file, so a power cut may damage that.
