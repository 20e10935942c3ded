# nightly

A library for C++ that finds the nightly build in which an intermittent crash began. Your launcher
keeps the builds, quotes what each costs to fetch, and reports a crash, a clean run or an unusable
build. The library weighs every starting point and crash rate together, suggests the trial with the
most expected information per minute, and reports a likely range and its confidence.

## Build it, and try the launcher

```sh
stet release nightly.stet --lib c -o out
cc -O2 -c out/nightly_rt.c -o out/nightly_rt.o
cc -O2 -c out/nightly_try.c -o out/nightly_try.o
c++ -std=c++17 -O2 -Icpp -Iout cpp/launcher/launcher.cpp out/*.o out/libnightly.a -pthread \
  -o out/launcher

out/launcher out/hunt.json 20   # pauses after 20 trials
out/launcher out/hunt.json      # resumes
```

The launcher hunts in a made-up archive, where the fault came in with build 58, which won't start.
It ends with:

```
Settled after 73 trials, with 95% confidence.
Last good: build 57 (2026-03-02)
First bad: build 59 (2026-03-04)
About 26% of runs crash.
```

With `--strays N`, one run in N of any build crashes for some other reason, and the hunt allows for
that. A resumed history keeps its N unless the option is given. `out/launcher --strays 10 out/b.json`
ends with:

```
Settled after 92 trials, with 95% confidence.
Last good: build 57 (2026-03-02)
First bad: build 59 (2026-03-04)
About 38% of runs crash, not counting strays.
Crashes put down as strays: 4 (allowing for one run in 10)
```

Any other argument that begins with `-` gives the usage line and exit status 2, so name such a history
as `./-name`. Saving keeps a history's permission bits, and changes no other file.

## Use it

Include cpp/nightly.hpp, and link as above.

```cpp
#include "nightly.hpp"

// These are yours.
std::vector<double> minutes_to_fetch_each_build();  // 0 for a build that's already here
nightly::Outcome fetch_and_run(int64_t build);      // crash, clean or unusable
void store(const std::string &history);             // for nightly::Search::resume

nightly::Report hunt() {
  nightly::Search search({{"a1f3", {2026, 3, 1}}, {"9c2e", {2026, 3, 2}}, {"77b0", {2026, 3, 5}}});
  while (!search.report(0.95).is_settled) {
    int64_t build = search.next_trial(minutes_to_fetch_each_build(), 1.5).value().build;
    search.record(build, fetch_and_run(build));
    store(search.save());
  }
  return search.report(0.95);
}
```

| Call | What it does |
|-|-|
| `Search(builds, rarity = 200)` | Begins with builds from oldest to newest, which other calls name by position. It allows for a crash as rare as one in `rarity` runs, but leave it some room (see below). |
| `next_trial(fetch_minutes, run_minutes)` | Suggests a build, or nothing if none is usable. Ask again after each run. |
| `record(build, outcome)` | Records a trial of any build, suggested or not. |
| `set_stray_rarity(N)`, `stray_rarity()` | Set and read the allowance for a stray crash in one run in N, from 2 to 1,000,000. It's off at first, and `std::nullopt` turns it off. It can be changed at any time, and applies to earlier trials too. |
| `report(confidence)` | Says that the fault began after `last_good` and no later than `first_bad`. With no `last_good` it may be older than every build, and with no `first_bad` it may be in none. `is_settled` means that no usable build is left between them. `strays` counts the crashes of `last_good` and older builds. `crash_rate` is the fault's own, and comes with a `first_bad`. |
| `report_likeliest(K)` | Gives the same kind of report on the likeliest range of at most K starts, unless a single start is likelier (see below). |
| `chances()` | Gives each build's chance of being the first bad one, and last the chance that none is. |
| `save()`, `Search::resume(text)` | Write and read the builds, the settings and every trial, as JSON. |
| `builds()`, `history()`, `runs()` | Give the builds, the trials in order, and each build's crashes and clean runs. |

A bad argument or an unreadable history throws `nightly::Error`, and changes nothing. Any call that
runs out of memory throws one too, with the message "Memory". A question, which is any `const` method,
then leaves as much free as there was, so a search that could be saved still can be. A failed `record`
or `set_stray_rarity` costs none either. **But making or resuming a search can still cost memory when
it fails,** since what it had taken by then isn't given back.

- **Allow for strays, or record only the crash that you're chasing.** With the setting off, one crash
  is taken as proof that a build has the fault.
- **Record the clean runs too,** or the crash looks more frequent than it is, and builds are cleared
  too soon. The same happens if the crash is about as rare as `rarity` allows for, or rarer.
- **After resuming, check that `builds()` equals your own list.** Trials and quotes go by position,
  so if your archive has dropped an old nightly since, each would be taken for another build's.

With ten years of nightlies, a suggestion takes about 3 ms. With 100,000 builds and a million trials,
it takes 0.2 to 0.3 s, in a process of about 120 MB, and a report takes 0.1 s. That's with strays or
without. With strays and the largest `rarity`, a suggestion takes up to 1.5 s.

## When there's no time to finish

To ask "which three nightlies are likeliest, and how likely?", ask by size:

```cpp
try {
  nightly::Report best = search.report_likeliest(3);
  // Perhaps last good 2 and first bad 5, so builds 3, 4 and 5, with a confidence of 0.85.
  std::cout << "The chance that this range is right: " << best.confidence << "\n";
} catch (const nightly::Error &error) {
  std::cout << error.what() << "\n";  // why there's no such range, so try a larger K
}
```

K counts *starts*, the places where the fault may have begun. Each build is one, the oldest standing
for "in or before the oldest build", and "in no build" is one more. K may be any number from 1 up.
The range with the greatest total chance is reported. Ties go to fewer starts, and then to the older
range.

- **Such a range can be settled while its confidence is still low, so it's no reason to end a
  hunt.** `is_settled` only says that no usable build is left between the ends, which is always so
  with a K of 1. End a hunt by `report(0.95).is_settled`, and always pass on a short range with its
  confidence.
- **The request is refused if the runs can't back up any range that short.** The ends need the same
  runs as those of `report`, so builds that never ran aren't told apart, and one clean run clears
  none. Ask for a larger K, or run more builds. A K above the number of builds is never refused.
- **It's also refused if any single start is likelier than that whole range,** with strays or
  without. An equal chance is no reason to refuse. It happens when the likely builds haven't been told
  apart yet, and the only range that's short enough lies elsewhere. Try a larger K.
- **A range that passes that rule can still be unlikely.** Among ten daily builds, with two clean runs
  each of the last two, a K of 1 gives "in no build" at 14%, since no other start does better.

Among 100,000 builds with a million trials it takes about 0.1 s whatever K is, or 0.4 s at the
largest `rarity`.

## How far to trust the confidence

The confidence is right on average, over faults of every rate down to one in `rarity` that are more
likely to begin after a longer gap between builds. For one particular fault it can be too high:

| The fault, in a random build unless one is named | `rarity` | A 95% range was right in |
|-|-|-|
| Crashes 2%, 10%, 50% or 100% of runs, among 60 nightlies | 200 | at least 95% of 2,000 hunts each |
| Crashes one run in 200, among 8 nightlies | 200 | **78%** of 2,000 hunts |
| The same | 800 | 96% of 1,000 hunts |
| Crashes 2% of runs, among 20 nightlies with a year's gap | 200 | **58%** of 2,000 hunts |
| Crashes 2% of runs, and is in the second of 30 nightlies | 200 | **89%** of 1,000 hunts |
| The same, with a year's gap just after that build | 200 | **8%** of 1,000 hunts |

So set `rarity` to about four times the runs that you expect between crashes. A low confidence, such
as 50%, overstates the case for a rare crash even with that much room.

A very long gap can settle the range almost by itself, and a larger `rarity` barely helps with that.
If the gap doesn't mean more changes, give the builds evenly spaced dates, at any spacing. Otherwise
ask for 99.9%, which was right in 999 of 1,000 hunts for the last row, and took 12 times the runs.

The fault is assumed to stay once it has begun, at one rate. The library doesn't look for one that was
fixed again, or that some machines never show. A 10% fault that lasted for 20 of 60 nightlies was
still found in 97% of hunts, but one that lasted for 5 in only 54%.

## Stray crashes

A *stray* is a crash that testers can't tell from the one they're chasing, but that any build may
have. While strays are allowed for, both ends of the range are uncertain, so it may blame a build
that's newer than one that crashed. Both limits above still apply.

**To choose N,** run a build from well before the fault, or look at old crash reports, and divide the
runs by the crashes. Ten crashes are enough to get within about a factor of two. If you're unsure,
err toward a smaller N, but keep one in N well below the fault's own rate. To see how much the answer
depends on N, ask for the report at half and at twice that, which alters no trial.

These hunts were among 60 nightlies, with the fault in a random build, a `rarity` of 200, fetches of 8
minutes and runs of 1:

| The fault crashes | Strays come in | N | A 95% range was right in | Median trials |
|-|-|-|-|-|
| 20% of runs | no run | off | 98% of 2,000 hunts | 95 |
| | 1 run in 100 | off | **46%** of 2,000 | 120 |
| | 1 in 100 | 100 | 96% of 2,000 | 110 |
| 20%, with strays rarer than stated | no run | 100 | 96% of 2,000 | 98 |
| | 1 in 100 | 50 | 96% of 2,000 | 116 |
| | 1 in 100 | 10 | 96% of 2,000 | 389 |
| 20%, with strays commoner than stated | 1 in 100 | 200 | 95% of 2,000 | 105 |
| | 1 in 100 | 1,000 | **79%** of 2,000 | 122 |
| | 1 in 50 | 100 | **93%** of 2,000 | 122 |
| | 1 in 25 | 100 | **50%** of 2,000 | 180 |
| | 1 in 10 | 100 | **8%** of 2,000 | 114 |
| 5% | 1 in 100 | 100 | 95% of 1,000 | 640 |
| 2% | 1 in 100 | 100 | 96% of 1,000 | 2,430 |
| | 1 in 100 | 200 | **41%** of 200 | 2,888 |
| | 1 in 100 | 50 | 97% of 300 | 7,473 |
| | 1 in 100 | 25 | **none** of 300 | 2,439 |
| 1% | 1 in 100 | 100 | 95% of 400 | 7,379 |
| 0.5% | 1 in 100 | 100 | **91%** of 200 | 19,851 |
| There's no fault | 1 in 100 | 100 | all of 200 | 3,546 |

- **Strays that are commoner than stated look like a fault,** so the range blames too old a build.
- **Strays that are rarer than stated mostly cost runs,** until N explains away the fault itself.
  With N of 25, every hunt for the 2% fault said that no build had it.
- **A fault that's hardly commoner than the strays takes thousands of runs,** and N has to be nearly
  right. Without strays, the 2% and 1% faults took 877 and 1,434 trials. Showing that no usable build
  has the fault is slow too, and a smaller `rarity` helps: at 20, the last row took 138 trials.
- **Put a limit on a loop that waits for `is_settled`.** If a build crashed once and then became
  unusable, the range can stay unsettled for good, until you ask for more confidence.
  Among 60 builds, a confidence beyond about 1 less 1e-12 is also out of reach.

## What's proved

These are about the Stet library, not the C++ wrapper or the launcher, and hold for every call that
returns. They hold with strays or without, and for a range that's asked for by confidence or by size,
unless they say otherwise.

**The sizes of the chances, of the crash rate and of a plan's score are only tested.** So it's proved
that a range or a trial is the best by the library's own numbers. It isn't proved that those numbers
are right, that the confidence is honest, or that a rare crash gets the many clean runs that it needs.

The evidence:

- **One clean run never rules a build out.** A build's chance is zero only if an older build has
  crashed, and strays aren't allowed for. Otherwise it's above zero, though it may be tiny.
- **With strays, no crash rules out any start.**
- **An unusable build is no evidence.** Reporting one changes no chance, and nothing in the report
  but whether it's settled.

The range:

- **Runs back up each end that it has.** `last_good` has run clean, and there's a second clean run,
  of that build or of one between the ends. `first_bad` has crashed, and without strays it's the
  oldest build that did. With strays there's a second crash, of that build or of one between the ends.
- **It never separates builds that weren't tested apart.** A build that has never run is inside or
  outside the range together with the next one.
- **It's settled exactly when no usable build is between its ends.**
- **`report` gives the narrowest range that has such ends and the confidence asked for.** Its
  confidence is 1 less the `chances()` that it leaves out. With strays, ties go to the greater
  confidence, and then to the older range.
- **`report_likeliest` gives the likeliest range that has such ends and at most K starts.** A far
  likelier range is passed over if runs don't back up its ends. Ties go to fewer starts, and then to
  the older range. Its confidence is its share of all the `chances()`.
- **That range is at least as likely as any single start,** by the exact total of its `chances()`. The
  request is refused exactly when no range with such ends and at most K starts is that likely, and
  never if K is above the number of builds.
- **Asking for a report changes nothing** in the search.
- **A report's `strays` are the crashes of `last_good` and older builds,** and 0 with the setting
  off.
- **A report has a crash rate exactly when it has a first bad build.** The rate is never above 95%.
  The list of possible rates goes from 95% down to one in `rarity`, however large that is.

The next trial:

- **An unusable build is never suggested,** and there's a suggestion whenever a build is usable.
- **No usable build's plan scores higher than the suggested one.** A *plan* runs one build until it
  crashes, at most 1, 2, 4 and so on times. Every build has such plans up to `rarity` runs, or with
  strays up to 64 times N if that's less. Equal scores go to the shorter plan, and then to the older
  build. That a score measures information per minute is only tested.

The search:

- **Trial counts survive exactly.** The counts are those of the trials recorded, and whatever is
  saved resumes as the same search, with the same N. Storing the text is the launcher's job.
- **`set_stray_rarity` takes every N from 2 to 1,000,000, and refuses the rest.** It alters no trial,
  and putting the old setting back gives the same search as before.
- **A search's builds are in date order, and no two share a name,** also after resuming. A new search
  accepts every such list that isn't empty, with any `rarity` from 2 up.
- **No call panics,** as by an overflow or a bad index. Running out of memory isn't covered, and it
  isn't proved that every call ends.

## What's checked at run time

A date, a name's UTF-8 and an outcome are checked as they arrive from C++. A saved history is checked
as it's read.

## What's only tested

- The sizes of the chances and of the crash rate, and that the suggestion teaches the most per
  minute. These are compared with a slow, plain model, at any rarity and any N, with gaps of up to
  centuries, and with costs from the smallest double to nearly the largest. Most of those searches
  have at most 8 builds, and three have 300. The chooser looks only one build ahead, so a whole
  search isn't always the shortest possible.
- That the confidence is right on average, and neither too high nor too low. That's tested at 50%,
  80%, 95% and 99%, with rarities from 2 to 2,000, among 1 to 300 builds that are daily, monthly, on
  one day, in bursts or split by a gap. The tests also repeat 200 hunts for the table's first, second
  and fourth rows, and try its advice with more frequent crashes, among daily and monthly builds.
- The same with strays that come as often as stated, with N from 2 to 1,000,000, among 1 to 28
  nightlies. The tests also repeat 500 hunts for five of the rows for a 20% fault. The other rows
  were measured once.
- That the confidence of a range that's asked for by size is right on average. That's tested with a
  K of 1, 3 and 6, after 15 and 40 trials among 12 nightlies, with strays and without.
- That following the suggestions settles the range, for rarities up to 1,000 and ordinary costs. With
  strays, that's tested only in those hunts.
- That with strays, a report or a suggestion among 100,000 builds and a million trials takes under
  two seconds. So does a range that's asked for by size, with strays or without, at six sizes from 1
  to the largest.
- That a malformed history is refused, that one from before strays resumes with them off, and that
  `history()` gives every trial.
- The C++ wrapper, including several threads that read one search, and every call running out of
  memory at each block that it asks for. A real limit on the process was only tried by hand, with glibc.
- The launcher, including several that share a history, one that's killed, and a history that's
  behind a link or is another archive's. Its folder is watched at each system call, to see that no
  other file changes, and that none is more open than the history. It doesn't sync its file, so a
  power cut may damage that. On a disk with no hard links, two launchers that begin one new history at
  the same instant may lose trials.
