# Reviews

## 2027-01-07, at b921005
One small bug, in the sample launcher. None was found in the library.

### What was tried
All of it went through cpp/nightly.hpp or the launcher.

- 60,000 random searches of 1 to 12 builds, against a separate brute-force model: the chances, both
  kinds of report at every K, the refusals, the suggestions, and saving and resuming. They had ties,
  gaps, unusable builds, and the extremes of `rarity` and N, though suggestions were compared only up
  to a `rarity` of 5,000. Nothing differed. The ticket's cases 1 to 5 give its figures.
- 12,000 hunts for a known fault, with odd calendars and costs. In half, builds became unusable on
  the way. All settled, and 98.6% were right.
- Odd names and dates, bad arguments, and histories that were cut short, doubled, nested or had a
  field missing or repeated. Each was kept exactly or refused. The sanitizers reported nothing.
- 100,000 builds with a million trials, in 45 settings. A report of either kind took under 0.7 s. At
  the largest `rarity` a suggestion took up to 2.2 s with an N of 1,000,000, where README.md says
  1.5 s, and about 5 s without strays. That isn't counted as a bug, since no real crash is so rare. At a
  `rarity` of a million it took at most 1.2 s.
- The launcher with nine values of N, a changed N, a full disk, and odd paths. README.md's build
  commands work on a clean clone.

### Bugs
1. **The launcher destroys another history whose name is its own with `.new` added.**
   - Input: `launcher hunt.new 30`, then `launcher hunt 1`, then `launcher hunt.new 0`.
   - Right answer: the last says "Paused after 30 trials", or the second refuses. Trial counts must
     survive, and nothing tells a user that this name is taken.
   - What it did: the second succeeded without a warning, and `hunt.new` was gone. The last said
     "Paused after 0 trials".

### Known gaps, for the owner to decide
README.md or NOTES.md names each of these, and each was seen. Unless it says otherwise, a search has
ten daily builds and a `rarity` of 200.

1. **With strays, the "likeliest" short range can be one that's almost surely wrong.** N is 100.
   Build 1 has 30 clean runs, and builds 5 and 9 each have 10 crashes and 30 clean runs. A K of 3
   gives last good 9, no first bad build, settled, 20 strays, with a confidence of 5e-21. Yet builds
   2 to 5 each have a chance of 0.25, and with strays off the request is refused. It isn't rare. After
   40 suggested trials for a 20% fault among 60 nightlies, 111 of the 892 answers for a K of 3 had a
   confidence below 1%. Should such a request be refused too?
2. **"Which three are likeliest?" is usually refused early in a hunt,** which is when the ticket wants
   it. Of 2,000 such hunts without strays, it was refused in 90% after 20 trials, 58% after 40 and 15%
   after 80. The message doesn't say which K would work. Gaps 1 and 2 are NOTES.md's open question.
3. **A gap in the dates gives a wrong range at 95%, even if it's a month and the crash is frequent.**
   README.md shows only a year's gap and a 2% fault. With the fault in the second of 30 nightlies, and
   the gap just after it, this many of 500 ranges were right:

   | The fault crashes | No gap | 14 days | 30 days | A year |
   |-|-|-|-|-|
   | 20% of runs | 93% | 84% | 67% | 34% |
   | 2% of runs | 86% | 72% | 51% | 5% |

   Should a gap's weight have a limit?
4. **Runs that contradict the assumptions bring no warning.** N is 100. Build 2 has 20 clean runs,
   build 3 has 10 crashes in 20 runs, and build 9 has 2,000 clean runs, as if the fault had been fixed.
   The 95% report is that no build has it, settled, at 0.9991, with 10 strays. Likewise, with strays
   four times as common as stated, 51% of 500 ranges were right, and for a crash of one run in 200
   among 8 builds, at the default `rarity`, 80%.
5. **A short range's crash rate can be several times too high.** N is 100. Build 8 has 3 crashes and
   1,000 clean runs, and build 9 has 20 and 1,100. A K of 1 blames build 9, at 0.72, with a rate of
   4.9%, though only 1.8% of its runs crashed, strays included. NOTES.md says that the rate is a mean
   over every start, but README.md just calls it the fault's own.

The owner has already accepted a range that stays unsettled with strays. README.md gives its cause as
a build that *crashed* once and then became unusable, but one that *ran clean* once does it too. Take
builds on days 0, 1, 8, 9 and 10, and an N of 100. Build 0 is unusable, and so is build 1 after one
clean run. Build 2 has 30 crashes and 2 clean runs, and build 3 has 3 crashes. The 95% range, last
good 1 and first bad 3, was still unsettled after 20,000 more suggested trials.

## 2027-01-07, at 8c3bb5a
Three small bugs: one when memory runs out, and two in the sample launcher. No wrong chance, range or
suggestion was found. This review looked where the last one didn't, and the code hasn't changed since,
so that one's bug and gaps still stand.

### What was tried
All of it went through cpp/nightly.hpp or the launcher, on a release build.

- Running out of memory, at each allocation of every call that allocates, 12,840 times in all. Each
  threw "Memory" and left the search as it was, and the sanitizers found no bad access. Then a real
  limit on the process, with 100,000 builds (bug 1).
- Odd hosts: 16 threads on one search, a search handed between threads, stacks down to 32 KB, a fiber,
  calls before and after `main`, other rounding modes, float traps, and C++20 with `-ffast-math`.
  Every answer was the same to the bit. The header also links from two files, and into a shared object.
- Over 5,000 hunts that began from volunteers' own trials, with confidences from 50% to 99.99%, N up
  to 1,000,000, and unusable stretches. Three were stopped unsettled at 8,000 runs, all with a fetch
  that cost 1,200 runs. Another 8,000 hunts compared values of N (gap 2).
- 16,000 hunts with true and understated quotes, for a launcher that keeps every build or only its last.
  Understating never saved more than about a tenth of the median minutes.
- Two of README.md's warnings, which did little harm for a 20% fault. With half the machines never
  showing it, 93% of 1,000 ranges were right, and with four clean runs in five unrecorded, 99%.
- The launcher: 60 at once, piped into itself, with closed streams, with a history that an editor had
  reformatted, and with every N from 2 to 300. All of those hunts settled, and 97% were right.

### Bugs
1. **After one call runs out of memory, the search may no longer be saved.**
   - Input: 100,000 builds and 30 trials, in a process that may grow by 40 MB more (`RLIMIT_AS`). Call
     `save()`, then `next_trial`, catching its error, and then `save()` again.
   - Right answer: the second `save()` succeeds, as the first did, since it needs under 15 MB.
     README.md offers "Memory" as an error to catch, and a caller who catches it will want to save.
   - What it did: `next_trial` threw "Memory" and kept what it had taken, so `save()` threw too. It was
     the same at each limit tried from 15 to 60 MB. At some, `history()` then threw `std::bad_alloc`,
     where README.md promises `nightly::Error`. A caller who saves after every trial loses nothing.
2. **The launcher makes a private history readable by everyone.**
   - Input: with a umask of 022, `launcher h.json 5`, `chmod 600 h.json`, and `launcher h.json 1`.
   - Right answer: the file's mode is still 600, since the user only asked for one more trial.
   - What it did: the mode became 644, without a word.
3. **The launcher takes an option that it doesn't know for the name of a history.**
   - Input: `launcher --help`, or `launcher --strays=10 20`.
   - Right answer: the usage line, and no hunt, as for its other bad arguments.
   - What it did: the first made 73 trials, and left files named `--help` and `--help.lock`. The second
     made 20 trials without strays, and saved them as `--strays=10`.

The last review's bug also works through a link. If `c.json.new` links to `keep.json`, which has 30
trials, `launcher c.json 1` overwrites `keep.json` with its own one trial.

### Known gaps, for the owner to decide
README.md or NOTES.md names the rule behind each of these, and each was seen. Hunts are among 60
nightlies, with a `rarity` of 200.

1. **A network outage can end a hunt for good,** if the launcher reports a failed download as
   unusable. With every download failing, README.md's loop ended after 60 trials, settled, with a
   confidence of 1 and neither end. Once resumed, it had no suggestion. An outage after 20 trials of
   a hunt for a 20% fault left it settled at last good 24 and first bad 38, also once resumed. Only a
   run makes a build usable again, and the library never suggests one. Should README.md say to record
   nothing for a download that may work later?
2. **A very large N makes a hunt longer, after the answer is known.** An end needs a second crash, but
   when strays are that rare, a second crash teaches almost nothing, so other builds are suggested.
   These are 200 hunts each for a 5% fault, with strays as stated. README.md's table stops at an N of
   1,000, and doesn't warn of this.

   | N | Median trials | Hunts that went on after one start had 95% | The most that they went on for |
   |-|-|-|-|
   | off | 357 | 0 | 0 trials |
   | 1,000 | 385 | 3 | 19 |
   | 10,000 | 385 | 36 | 141 |
   | 1,000,000 | 545 | 138 | 1,229 |

3. **NOTES.md's way to add builds silently drops both settings.** It says to begin a new search and
   record the old history in it. No call gives a resumed search's `rarity`, so a caller has to parse
   the JSON for that. Each of these had ten daily builds, and an eleventh was added:
   - The `rarity` was 4,000, and build 9 had 800 clean runs, which cleared nothing. The new search
     cleared builds 0 to 9, at 0.99.
   - N was 100. Build 1 had 1 crash and 99 clean runs, build 4 had 100 clean runs, and build 5 had 10
     crashes and 40 clean runs. The first bad build went from 5, at 0.9999, to 1, at a confidence of 1.
4. **An archive that keeps its last 60 nightlies gets a wrong range after a night's pause,** unless the
   caller compares `builds()` as README.md says. The number of quotes still fits, so nothing is refused.
   When the archive moved on by one build after 20 trials, 34 of 1,000 ranges for a 20% fault named the
   right builds. Should `resume` take the caller's list, and compare it?
