# Notes

## Open questions
None.

## Rules that must always hold
A *stray* is a crash that isn't the one being chased. A search allows for strays only while its
`stray_rarity` is set. These rules hold either way, unless they say otherwise, and whether
a range is asked for by confidence or by size.

1. One clean run never rules a build out.
2. An unusable build is no evidence either way.
3. The range never separates builds that couldn't be tested apart.
4. Unless strays are allowed for, the range never blames a build that's newer than one that crashed.
5. Trial counts and `stray_rarity` survive saving and resuming exactly, and setting it alters no
   trial.
6. The confidence is honest: the range is right about as often as it says. That's on average over
   faults as they're weighed below, for a fault that stays at one rate, and for strays that come as
   often as stated.
7. The next trial is the one that's expected to teach the most per minute, and is never on a build
   that's unusable.
8. While strays are allowed for, no crash rules out any start, and one crash alone never gives a
   first bad build.
9. A range that's asked for by size has at most that many starts, and its confidence is the total
   chance of the starts inside it.
10. Asking for a report changes no other answer, and nothing in the saved history.
11. A range that's given by size is at least as likely as any single start, and a K above the number
    of builds is never refused.
12. The launcher never changes or removes a file that was already there, apart from the history that
    it was given. One that's killed leaves a whole history.
13. Saving keeps a history's permission bits, and never shows its text more widely on the way.
14. A search that could be saved before a question failed can still be saved after it.

## Other rules that a user would notice
- Builds may share a date, and then keep the order given. They can't share a name.
- Before any trial, a build is as suspect as the days since the one before it, counted as at least
  1. "In or before the oldest build" and "in no build" each count as the average gap, a twentieth
  of all the days, or 1, whichever is most.
- The crash rates that are weighed go from 95% down to the first at or below one in `rarity`, each
  0.8 of the last, and all begin equally likely. The reported rate is their mean over every start, so
  it's rough, and never above 95%.
- Strays come in every build's runs alike, independently of the fault. The reported rate leaves them
  out, and its mean takes in "in no build" too, where the rates stay as they began.
- With strays, `last_good` has run clean, and it and the builds between the ends have two clean runs.
  `first_bad` has crashed, and it and the builds between the ends have two crashes. Of such ranges
  with enough confidence, the one with the fewest starts is reported, where "in no build" is one.
  Ties go to the greater confidence, and then to the older range. The fewest starts win even if that
  range can never settle, because reporting a build unusable shouldn't move the range.
- Asked for by size, the range is the one with the greatest total chance, of those that are short
  enough and whose ends `report` could give. Ties go to fewer starts, and then to the older range.
  Totals are compared exactly, so a start with any chance at all is taken in if there's room, even
  when the confidence already rounds to 1. The comparison with a single start is exact too, and goes
  by `chances()`, so a range's confidence may be a rounding error below the chance of its only start.
- A build's latest trial decides whether it's usable. Its earlier runs still count as evidence.
- If every build is unusable, the range is settled, and is as wide as the earlier runs leave it.
- Information is about where the fault began. A fetch is spread over a plan to run that build until
  it crashes, by the fault or a stray, at most 1, 2, 4 or more times, up to `rarity`. Ties go to the
  shorter plan, and then to the older build. With strays a plan also has at most 64 times
  `stray_rarity` runs, since a longer one would teach nothing.
- Information that's within rounding error counts as none, however cheap it is to get. With strays,
  that stops a hunt among 60 builds at a confidence of about 1 less 1e-12, and sooner among more.
- Costs may be of any finite size, and only their ratios matter. A plan's `minutes` stop at the
  largest double.
- There's still a suggestion once the range is settled, for a caller who wants more confidence.
- A search's builds are fixed, also when it's resumed. To add some, begin a new search and record the
  old one's history in it, at each build's new position.
- With glibc, a call that runs out of memory also returns the process's free memory to the system, by
  `malloc_trim`.
- A history with a field that this version doesn't know is refused, since saving it again would lose
  that field.
- A history has a `stray_rarity` only while that's set, so the version before strays can read it once
  it's turned off.
- The launcher saves `--strays N` at once, even if it then makes no trial. Its archive has strays
  whenever the history allows for them, and only then does it print their number.
- The launcher resumes only a history whose builds have its own names and dates. It saves where a
  link points, and refuses a link that leads nowhere.
- A launcher waits for any other that has the same history, by locking that file. So it writes a new
  history before the first trial, unless there's neither a trial to make nor a setting to save.
- A new history's mode comes from the umask. Saving keeps a history's group, its owner if the user may
  set that, and on Linux its access list. A save is refused if the group can't be kept and its bits
  differ from everyone else's, since they'd then apply to other people.
- Each save goes through a new file beside the history, `.launcher-draft-` and a random number. A
  launcher that's killed may leave one, which no later launcher removes.
