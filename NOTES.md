# Notes

## Open questions
- **Must the confidence hold for each fault, or on average over faults?** Today rule 6 holds on
  average, over starts and rates as they're weighed below. It falls well short for a crash that's as
  rare as `rarity` allows, and for a fault that the dates make unlikely. README.md has the figures,
  of which the worst is 8% for a 95% range. Weighing rarer rates, or trusting the dates less, would
  narrow that gap, but both lengthen searches, so they're left for the owner. Ignoring the dates
  takes that 8% to 89%, and seven times the runs to find a fault that did come in during the gap.
- **Can a build from before the fault crash too?** SPEC.md speaks of one crash, so the library takes
  every reported crash to be that one, and a crash proves that the build has the fault. The launcher
  has to leave out a run that died of something else. One wrong crash report on an old build makes
  the range wrong, until that trial is taken out of the saved history. With a 10% fault among 60
  nightlies, a 95% range was right in 83% of hunts if one run in 1,000 was wrongly reported as a
  crash, and in 51% if one in 200 was. Allowing for that would mean that no crash is ever proof.
- **Does the fault stay, at one rate, once it has begun?** The library assumes so. It doesn't look
  for a fault that was fixed and came back, or that some testers' machines never show. A 10%
  fault that lasted for 20 of 60 nightlies was still found in 97% of hunts, but one that lasted for
  5 in only 54%.

## Rules that must always hold
1. One clean run never rules a build out.
2. An unusable build is no evidence either way.
3. The range never separates builds that couldn't be tested apart.
4. The range never blames a build that's newer than one that crashed.
5. Trial counts survive saving and resuming exactly.
6. The confidence is honest: the range is right about as often as it says.
7. The next trial is the one that's expected to teach the most per minute, and is never on a build
   that's unusable.

## Other rules that a user would notice
- Builds may share a date, and then keep the order given. They can't share a name.
- Before any trial, a build is as suspect as the days since the one before it, counted as at least
  1. "In or before the oldest build" and "in no build" each count as the average gap, a twentieth
  of all the days, or 1, whichever is most.
- The crash rates that are weighed go from 95% down to the first at or below one in `rarity`, each
  0.8 of the last, and all begin equally likely. The reported rate is their mean over every start, so
  it's rough, and never above 95%.
- A build's latest trial decides whether it's usable. Its earlier runs still count as evidence.
- If every build is unusable, the range is settled, and is as wide as the earlier runs leave it.
- Information is about where the fault began. A fetch is spread over a plan to run that build until
  it crashes, at most 1, 2, 4 or more times, up to `rarity`. Ties go to the shorter plan, and then to
  the older build.
- Information that's within rounding error counts as none, however cheap it is to get.
- Costs may be of any finite size, and only their ratios matter. A plan's `minutes` stop at the
  largest double.
- There's still a suggestion once the range is settled, for a caller who wants more confidence.
- A search's builds are fixed, also when it's resumed. To add some, begin a new search and record the
  old one's history in it, at each build's new position.
- A history with a field that this version doesn't know is refused, since saving it again would lose
  that field.
- The launcher resumes only a history whose builds have its own names and dates. It saves where a
  link points, and refuses a link that leads nowhere.
- A launcher waits for any other that has the same history. For that it has to be able to write
  `HISTORY_FILE.lock`, which it leaves behind.
