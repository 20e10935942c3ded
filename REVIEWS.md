# Reviews

## 2027-01-07, at b921005
One small bug, in the sample launcher. None was found in the library.

### What was tried
All of it went through cpp/nightly.hpp or the launcher.

- 60,000 random searches of 1 to 12 builds, against a separate brute-force model: the chances, both
  kinds of report at every K, the refusals, the suggestions, and saving and resuming. They had ties,
  gaps, unusable builds, and the extremes of `rarity` and N, though suggestions were compared only up
  to a `rarity` of 5,000. Nothing differed. The ticket's cases 1 to 5 give its figures.
- 12,000 hunts for a known fault, with odd calendars and costs. In half, builds became unusable on
  the way. All settled, and 98.6% were right.
- Odd names and dates, bad arguments, and histories that were cut short, doubled, nested or had a
  field missing or repeated. Each was kept exactly or refused. The sanitizers reported nothing.
- 100,000 builds with a million trials, in 45 settings. A report of either kind took under 0.7 s. At
  the largest `rarity` a suggestion took up to 2.2 s with an N of 1,000,000, where README.md says
  1.5 s, and about 5 s without strays. That isn't counted as a bug, since no real crash is so rare. At a
  `rarity` of a million it took at most 1.2 s.
- The launcher with nine values of N, a changed N, a full disk, and odd paths. README.md's build
  commands work on a clean clone.

### Bugs
1. **The launcher destroys another history whose name is its own with `.new` added.**
   - Input: `launcher hunt.new 30`, then `launcher hunt 1`, then `launcher hunt.new 0`.
   - Right answer: the last says "Paused after 30 trials", or the second refuses. Trial counts must
     survive, and nothing tells a user that this name is taken.
   - What it did: the second succeeded without a warning, and `hunt.new` was gone. The last said
     "Paused after 0 trials".

### Known gaps, for the owner to decide
README.md or NOTES.md names each of these, and each was seen. Unless it says otherwise, a search has
ten daily builds and a `rarity` of 200.

1. **With strays, the "likeliest" short range can be one that's almost surely wrong.** N is 100.
   Build 1 has 30 clean runs, and builds 5 and 9 each have 10 crashes and 30 clean runs. A K of 3
   gives last good 9, no first bad build, settled, 20 strays, with a confidence of 5e-21. Yet builds
   2 to 5 each have a chance of 0.25, and with strays off the request is refused. It isn't rare. After
   40 suggested trials for a 20% fault among 60 nightlies, 111 of the 892 answers for a K of 3 had a
   confidence below 1%. Should such a request be refused too?
2. **"Which three are likeliest?" is usually refused early in a hunt,** which is when the ticket wants
   it. Of 2,000 such hunts without strays, it was refused in 90% after 20 trials, 58% after 40 and 15%
   after 80. The message doesn't say which K would work. Gaps 1 and 2 are NOTES.md's open question.
3. **A gap in the dates gives a wrong range at 95%, even if it's a month and the crash is frequent.**
   README.md shows only a year's gap and a 2% fault. With the fault in the second of 30 nightlies, and
   the gap just after it, this many of 500 ranges were right:

   | The fault crashes | No gap | 14 days | 30 days | A year |
   |-|-|-|-|-|
   | 20% of runs | 93% | 84% | 67% | 34% |
   | 2% of runs | 86% | 72% | 51% | 5% |

   Should a gap's weight have a limit?
4. **Runs that contradict the assumptions bring no warning.** N is 100. Build 2 has 20 clean runs,
   build 3 has 10 crashes in 20 runs, and build 9 has 2,000 clean runs, as if the fault had been fixed.
   The 95% report is that no build has it, settled, at 0.9991, with 10 strays. Likewise, with strays
   four times as common as stated, 51% of 500 ranges were right, and for a crash of one run in 200
   among 8 builds, at the default `rarity`, 80%.
5. **A short range's crash rate can be several times too high.** N is 100. Build 8 has 3 crashes and
   1,000 clean runs, and build 9 has 20 and 1,100. A K of 1 blames build 9, at 0.72, with a rate of
   4.9%, though only 1.8% of its runs crashed, strays included. NOTES.md says that the rate is a mean
   over every start, but README.md just calls it the fault's own.

The owner has already accepted a range that stays unsettled with strays. README.md gives its cause as
a build that *crashed* once and then became unusable, but one that *ran clean* once does it too. Take
builds on days 0, 1, 8, 9 and 10, and an N of 100. Build 0 is unusable, and so is build 1 after one
clean run. Build 2 has 30 crashes and 2 clean runs, and build 3 has 3 crashes. The 95% range, last
good 1 and first bad 3, was still unsettled after 20,000 more suggested trials.
