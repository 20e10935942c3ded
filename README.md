# nightly

This is a library for C++ that finds the nightly build in which an intermittent crash began. Plain
bisecting fails on such a crash, because a build that has the fault often runs clean.

Your program, the *launcher*, keeps the builds and runs them. It quotes what each build costs to
fetch, and reports each *trial* as a crash, a clean run or an unusable build. The library weighs every
starting point and crash rate together, and suggests the trial that should teach the most per minute.
At any time it can report a likely range of builds, with the chance that this range is right. A *hunt*
follows those suggestions until the range can't be narrowed.

This page uses a few more terms:

- A **start** is a place where the fault may have begun. Each build is one, and the oldest stands for
  "in or before the oldest build". "In no build" is one more start.
- **K** is the most starts that a range may have, when you ask for a range by its size.
- A **stray** is a crash that testers can't tell from the one they're chasing, but that any build may
  have. A search allows for strays only if you ask it to.
- **N** says how often strays come, which is once in N runs.
- **`rarity`** says how rare the fault's own crash may be, which is once in that many runs.

## How to run a hunt

Build the library first, from this folder:

```sh
stet release nightly.stet --lib c -o out
cc -O2 -c out/nightly_rt.c -o out/nightly_rt.o
cc -O2 -c out/nightly_try.c -o out/nightly_try.o
```

Your program only has to include cpp/nightly.hpp. Save this one as hunt.cpp:

```cpp
#include <cstdio>
#include <fstream>

#include "nightly.hpp"

// Yours would fetch the build and run it. Here, those from March 7 on crash every third run.
nightly::Outcome fetch_and_run(int64_t build) {
  static int faulty_runs = 0;
  bool crashes = build >= 6 && ++faulty_runs % 3 == 0;
  return crashes ? nightly::Outcome::crash : nightly::Outcome::clean;
}

int main() {
  std::vector<nightly::Build> builds;
  for (int day = 1; day <= 10; day++) {
    builds.push_back({"March " + std::to_string(day), {2026, 3, day}});
  }

  nightly::Search search(builds);
  std::vector<double> fetch_minutes(builds.size(), 8);
  const double run_minutes = 1.5;
  for (int trials = 0; trials < 1000 && !search.report(0.95).is_settled; trials++) {
    int64_t build = search.next_trial(fetch_minutes, run_minutes).value().build;
    search.record(build, fetch_and_run(build));
    fetch_minutes[build] = 0;  // That build is at hand now.
  }

  nightly::Report report = search.report(0.95);
  std::printf("%s after %zu trials, with a confidence of %.2f.\n",
              report.is_settled ? "Settled" : "Stopped", search.history().size(),
              report.confidence);
  if (report.last_good) std::printf("Last good: %s\n", builds[*report.last_good].name.c_str());
  if (report.first_bad) std::printf("First bad: %s\n", builds[*report.first_bad].name.c_str());

  // nightly::Search::resume carries on from this text.
  std::ofstream("out/march.json") << search.save();
}
```

Then compile it and run it:

```sh
c++ -std=c++17 -O2 -Icpp -Iout hunt.cpp out/*.o out/libnightly.a -pthread -o out/hunt
out/hunt
```

It prints this:

```
Settled after 51 trials, with a confidence of 0.95.
Last good: March 6
First bad: March 7
```

[The sample launcher](#the-sample-launcher) is a fuller one, which saves after every trial and resumes.

### The calls

| Call | What it does |
|-|-|
| `Search(builds, rarity = 200)` | It begins a search among builds that go from oldest to newest. Other calls name a build by its position, counting from 0. |
| `next_trial(fetch_minutes, run_minutes)` | It suggests a build to run. Ask again after each run. |
| `record(build, outcome)` | It records a trial of any build, whether or not that was suggested. |
| `report(confidence)` | It reports a range that has at least this confidence. |
| `report_likeliest(K)` | It reports the likeliest range of at most K starts, for any K from 1 up. |
| `set_stray_rarity(N)`, `stray_rarity()` | They set and read N, and `std::nullopt` turns strays off. N can be changed at any time, and applies to earlier trials too. |
| `chances()` | It gives the chance of each start, with "in no build" last. |
| `save()`, `Search::resume(text)` | They write and read the builds, the settings and every trial, as JSON. Storing that text is your job. |
| `builds()`, `history()`, `runs()` | They give the builds, the trials in order, and each build's crashes and clean runs. |

A report says that the fault began after `last_good` and no later than `first_bad`. With no
`last_good` it may be older than every build, and with no `first_bad` it may be in none. The report
`is_settled` when the range can't be narrowed. Its `strays` are the crashes that it puts down as
strays, and its `crash_rate` estimates how often the fault itself crashes.

A bad argument or an unreadable history throws `nightly::Error`, and changes nothing. A call that runs
out of memory throws one too, with the message "Memory". A failed `record`, `set_stray_rarity` or
`const` method leaves as much memory free as there was, so a search that could be saved still can be.
Making or resuming a search can cost memory when it fails, since what it had taken isn't given back.

### What to record

- **Allow for strays, or record only the crash that you're chasing.** With strays off, one crash is
  taken as proof that a build has the fault.
- **Record the clean runs too.** Otherwise the crash looks more frequent than it is, and builds are
  cleared too soon.
- **Record nothing for a download that may work later.** An unusable build is never suggested again
  until someone runs it, so an outage can settle a hunt.

### Resuming, and adding builds

After resuming, check that `builds()` equals your own list. Trials and quotes go by position, so if
your archive has dropped an old nightly since, each would be taken for another build's.

A search's builds are fixed. To add some, begin a new search, and record the old trials in it at each
build's new position. Give it the old `rarity` and N as well. The `rarity` is only in the saved text.

### How far to trust the confidence

The confidence is right on average, over faults of every rate down to one in `rarity` that are more
likely to begin after a longer gap between builds. For one particular fault it can be too high, as
[the measurements](#measurements) show.

- **Set `rarity` to about four times the runs that you expect between crashes.** If the crash is about
  as rare as `rarity` allows for, or rarer, builds are cleared too soon. A low confidence, such as
  50%, overstates the case for a rare crash even with that much room.
- **Even a month's gap in the dates can mislead, and with a frequent crash too.** A very long gap can
  settle the range almost by itself, and a larger `rarity` barely helps. If the gap doesn't mean more
  changes, give the builds evenly spaced dates, at any spacing. Otherwise ask for 99.9%.
- **The fault is assumed to stay once it has begun, at one rate.** The library doesn't look for one
  that was fixed again, or that some machines never show.

### Stray crashes

While strays are allowed for, both ends of the range are uncertain, so it may blame a build that's
newer than one that crashed. The limits above still apply.

To choose N, run a build from well before the fault, or look at old crash reports, and divide the runs
by the crashes. Ten crashes are enough to get within about a factor of two. If you're unsure, err
toward a smaller N, but keep one in N well below the fault's own rate. To see how much the answer
depends on N, ask for the report at half and at twice that.

- **Strays that are commoner than stated look like a fault,** so the range blames too old a build.
- **Strays that are rarer than stated mostly cost runs,** until N explains away the fault itself.
- **A fault that's hardly commoner than the strays takes thousands of runs,** and N has to be nearly
  right. Showing that no usable build has the fault is slow too, though a smaller `rarity` helps.
- **A very large N can keep a hunt going long after the answer is known.** The range needs a second
  crash, which would then teach so little that other builds are suggested.
- **Put a limit on a loop that waits for `is_settled`.** If a build crashed once, or ran clean once,
  and then became unusable, the range can stay unsettled for good, until you ask for more confidence.
  A confidence beyond about 1 less 1e-12 is also out of reach among 60 builds, and sooner among more.

### When there's no time to finish

To ask "which three nightlies are likeliest, and how likely?", call `report_likeliest(3)`. It might
answer with last good 2 and first bad 5, which means builds 3, 4 and 5, at a confidence of 0.85.

- **The request is often refused early in a hunt,** so catch `nightly::Error`. Either the runs can't
  back up any range that short, or a single start is likelier than the best one that they can. Ask for
  a larger K, or run more builds.
- **A range that isn't refused can still be unlikely,** so always pass it on with its confidence. Among
  ten daily builds, with two clean runs each of the last two, a K of 1 gives "in no build" at 14%.
- **Its being settled is no reason to end a hunt.** With a K of 1 it's always settled, however low its
  confidence. End a hunt by `report(0.95).is_settled`.
- **Its crash rate can be several times too high,** since that's a mean over every start.

## What's proved

These rules are about the Stet library, and not the C++ wrapper or the launcher. They hold for every
call that returns, with strays or without, and for both kinds of report, unless they say otherwise.

**The sizes of the chances, of the crash rate and of a plan's score are only tested.** So it's proved
that a range or a trial is the best by the library's own numbers. It isn't proved that those numbers
are right, that the confidence is honest, or that a rare crash gets the many clean runs that it needs.

### The evidence

- **One clean run never rules a build out.** A build's chance is zero only if an older build has
  crashed, and strays aren't allowed for. Otherwise it's above zero, though it may be tiny.
- **With strays, no crash rules out any start.**
- **An unusable build is no evidence.** Reporting one changes no chance, and nothing in the report
  but whether it's settled.

### The range

- **Runs back up each end that it has.** `last_good` has run clean, and there's a second clean run,
  of that build or of one between the ends. `first_bad` has crashed, and without strays it's the
  oldest build that did. With strays there's a second crash, of that build or of one between the ends.
- **It never separates builds that weren't tested apart.** A build that has never run is inside or
  outside the range together with the next one.
- **It's settled exactly when no usable build is between its ends.**
- **`report` gives the range with the fewest starts that has such ends and the confidence asked for.**
  Its confidence is 1 less the `chances()` that it leaves out. With strays, ties go to the greater
  confidence, and then to the older range.
- **`report_likeliest` gives the likeliest range that has such ends and at most K starts.** A far
  likelier range is passed over if runs don't back up its ends. Ties go to fewer starts, and then to
  the older range. Its confidence is its share of all the `chances()`.
- **That range is at least as likely as any single start,** by the exact total of its `chances()`. The
  request is refused exactly when no range with such ends and at most K starts is that likely, and
  never if K is above the number of builds.
- **Asking for a report changes nothing** in the search.
- **A report's `strays` are the crashes of `last_good` and older builds,** and 0 with strays off.
- **A report has a crash rate exactly when it has a first bad build.** The rate is never above 95%.
  The list of possible rates goes from 95% down to one in `rarity`, however large that is.

### The next trial

- **An unusable build is never suggested,** and there's a suggestion whenever a build is usable, even
  once the range is settled.
- **No usable build's plan scores higher than the suggested one.** A *plan* runs one build until it
  crashes, at most 1, 2, 4 and so on times. Every build has such plans up to `rarity` runs, or with
  strays up to 64 times N if that's less. Equal scores go to the shorter plan, and then to the older
  build.

### The search

- **Trial counts survive exactly.** The counts are those of the trials recorded, and whatever is
  saved resumes as the same search, with the same N.
- **`set_stray_rarity` takes every N from 2 to 1,000,000, and refuses the rest.** It alters no trial,
  and putting the old setting back gives the same search as before.
- **A search's builds are in date order, and no two share a name,** also after resuming. A new search
  accepts every such list that isn't empty, with any `rarity` from 2 up.
- **No call panics,** as by an overflow or a bad index. Running out of memory isn't covered, and it
  isn't proved that every call ends.

## What's only tested

`stet prove` checks the proofs, and `stet test --scripts` runs the tests. Those in C++ are in test/,
each beside the script that runs it.

- The chances, the crash rate and the suggestion's information per minute are compared with a slow,
  plain model. That's done at any `rarity` and any N, with gaps of up to centuries, and with costs
  from the smallest double to nearly the largest. Most of those searches have at most 8 builds, and
  three have 300. The library looks only one build ahead, so a hunt isn't always the shortest possible.
- The confidence is tested to be neither too high nor too low on average, at 50%, 80%, 95% and 99%.
  Those hunts have rarities from 2 to 2,000, and 1 to 300 builds that are daily, monthly, on one day,
  in bursts or split by a gap. The same is tested with strays that come as often as stated, with N
  from 2 to 1,000,000, among 1 to 28 nightlies.
- A range that's asked for by size gets that test too, with a K of 1, 3 and 6, after 15 and 40 trials
  among 12 nightlies, with strays and without.
- The tests repeat 200 hunts for the first, second and fourth rows of the first table below, and 500
  for five of the second table's rows for a 20% fault. The other rows were measured once. The advice
  on `rarity` is tried with more frequent crashes, among daily and monthly builds.
- Following the suggestions is tested to settle the range, for rarities up to 1,000 and ordinary costs.
  With strays, only the hunts above test that.
- Among 100,000 builds and a million trials, a report or a suggestion with strays has to take under
  two seconds. So does a range that's asked for by size, with strays or without, at six sizes from 1
  to the largest.
- A date, a name's UTF-8 and an outcome are checked as they arrive from C++, and a saved history is
  checked as it's read. The tests show that a malformed history is refused, that one from before
  strays resumes with them off, and that `history()` gives every trial.
- The C++ wrapper is tested with several threads that read one search, and with every call running out
  of memory at each block that it asks for. A real limit on the process was only tried by hand, with
  glibc. The example on this page is compiled and run as it's shown.
- The launcher is tested with several that share a history, one that's killed, and a history that's
  behind a link or is another archive's. Its folder is watched at each system call, to see that no
  other file changes, and that none is more open than the history.

## Measurements

### Speed

With ten years of nightlies, a suggestion takes about 3 ms. With 100,000 builds and a million trials,
it takes 0.2 to 0.3 s, in a process of about 120 MB, and a report of either kind takes about 0.1 s.

At that size and the largest `rarity`, a report takes about 0.4 s. A suggestion then takes up to about
1.5 s with strays, and over two seconds without them.

### One particular fault

| The fault, in a random build unless one is named | `rarity` | A 95% range was right in |
|-|-|-|
| Crashes 2%, 10%, 50% or 100% of runs, among 60 nightlies | 200 | at least 95% of 2,000 hunts each |
| Crashes one run in 200, among 8 nightlies | 200 | **78%** of 2,000 hunts |
| The same | 800 | 96% of 1,000 hunts |
| Crashes 2% of runs, among 20 nightlies with a year's gap | 200 | **58%** of 2,000 hunts |
| Crashes 2% of runs, and is in the second of 30 nightlies | 200 | **89%** of 1,000 hunts |
| The same, with a year's gap just after that build | 200 | **8%** of 1,000 hunts |
| Crashes 20% of runs in that build, with a month's gap after it | 200 | **67%** of 500 hunts |

For the row with 8%, a 99.9% range was right in 999 of 1,000 hunts, and took 12 times the runs. A 10%
fault that was fixed again after 20 of 60 nightlies was still found in 97% of hunts, but one that
lasted for 5 was found in only 54%.

### Hunts among strays

These hunts were among 60 nightlies, with the fault in a random build, a `rarity` of 200, fetches of 8
minutes and runs of 1:

| The fault crashes | Strays come in | N | A 95% range was right in | Median trials |
|-|-|-|-|-|
| 20% of runs | no run | off | 98% of 2,000 hunts | 95 |
| | 1 run in 100 | off | **46%** of 2,000 | 120 |
| | 1 in 100 | 100 | 96% of 2,000 | 110 |
| 20%, with strays rarer than stated | no run | 100 | 96% of 2,000 | 98 |
| | 1 in 100 | 50 | 96% of 2,000 | 116 |
| | 1 in 100 | 10 | 96% of 2,000 | 389 |
| 20%, with strays commoner than stated | 1 in 100 | 200 | 95% of 2,000 | 105 |
| | 1 in 100 | 1,000 | **79%** of 2,000 | 122 |
| | 1 in 50 | 100 | **93%** of 2,000 | 122 |
| | 1 in 25 | 100 | **50%** of 2,000 | 180 |
| | 1 in 10 | 100 | **8%** of 2,000 | 114 |
| 5% | 1 in 100 | 100 | 95% of 1,000 | 640 |
| 2% | 1 in 100 | 100 | 96% of 1,000 | 2,430 |
| | 1 in 100 | 200 | **41%** of 200 | 2,888 |
| | 1 in 100 | 50 | 97% of 300 | 7,473 |
| | 1 in 100 | 25 | **none** of 300 | 2,439 |
| 1% | 1 in 100 | 100 | 95% of 400 | 7,379 |
| 0.5% | 1 in 100 | 100 | **91%** of 200 | 19,851 |
| There's no fault | 1 in 100 | 100 | all of 200 | 3,546 |

With an N of 25, every hunt for the 2% fault said that no build had it. Without strays, the 2% and 1%
faults took 877 and 1,434 trials. With a `rarity` of 20, the last row took 138.

## The sample launcher

The launcher in cpp/launcher/ hunts in a made-up archive, where the fault came in with build 58, which
won't start. Once the library is built, try it like this:

```sh
c++ -std=c++17 -O2 -Icpp -Iout cpp/launcher/launcher.cpp out/*.o out/libnightly.a -pthread \
  -o out/launcher
out/launcher out/a.json 20   # pauses after 20 trials
out/launcher out/a.json      # resumes
```

It prints each trial, and ends with this:

```
Settled after 73 trials, with 95% confidence.
Last good: build 57 (2026-03-02)
First bad: build 59 (2026-03-04)
About 26% of runs crash.
```

With `--strays N`, the archive has strays and the hunt allows for them. A resumed history keeps its N
unless the option is given. `out/launcher --strays 10 out/b.json` ends with this:

```
Settled after 92 trials, with 95% confidence.
Last good: build 57 (2026-03-02)
First bad: build 59 (2026-03-04)
About 38% of runs crash, not counting strays.
Crashes put down as strays: 4 (allowing for one run in 10)
```

- Any other argument that begins with `-` gives the usage line and exit status 2, so name such a
  history as `./-name`.
- Saving keeps a history's permission bits, and changes no other file.
- The launcher doesn't sync its file, so a power cut may damage that.
- On a disk with no hard links, two launchers that begin one new history at the same instant may lose
  trials.
