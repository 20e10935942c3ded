# Notes

## Open questions
None.

## Rules that must always hold
README.md explains the terms. These rules hold with strays or without, and whether a range is asked
for by confidence or by size, unless they say otherwise.

1. One clean run never rules a build out.
2. An unusable build is no evidence either way.
3. The range never separates builds that couldn't be tested apart.
4. Unless strays are allowed for, the range never blames a build that's newer than one that crashed.
   While they are, no crash rules out any start, and one crash alone never gives a first bad build.
5. Trial counts and N survive saving and resuming exactly, and setting N alters no trial.
6. The confidence is honest: the range is right about as often as it says. That's on average over
   faults as they're weighed below, for a fault that stays at one rate, and for strays that come as
   often as stated.
7. The next trial is the one that's expected to teach the most per minute, and is never on a build
   that's unusable.
8. A range that's given by size has at most K starts, and is at least as likely as any single start.
   Its confidence is the total chance of its starts. A K above the number of builds is never refused.
9. Asking for a report changes no other answer, and nothing in the saved history. A search that could
   be saved before any question failed can still be saved after it.
10. The launcher never changes or removes a file that was already there, apart from the history that
    it was given. Saving keeps that history's permission bits, never shows its text more widely on
    the way, and leaves it whole if the launcher is killed.

## Other rules that a user would notice
- Builds may share a date, and then keep the order given.
- Before any trial, a build is as suspect as the days since the one before it, counted as at least
  1. "In or before the oldest build" and "in no build" each count as the average gap, a twentieth
  of all the days, or 1, whichever is most.
- Each crash rate that's weighed is 0.8 of the last, and they stop at the first that's at or below
  one in `rarity`. All begin equally likely.
- Strays come in every build's runs alike, independently of the fault. The reported crash rate's mean
  takes in "in no build" too, where the rates stay as they began.
- The fewest starts win even if that range can never settle, because reporting a build unusable
  shouldn't move the range.
- Ranges by size are compared by exact totals. So a start with any chance at all is taken in if
  there's room, even when the confidence already rounds to 1. The confidence is rounded, and may be
  just below the chance of the range's only start.
- A build's latest trial decides whether it's usable. Its earlier runs still count as evidence.
- Information is about where the fault began. A fetch's cost is spread over a whole plan, which a
  stray ends as any other crash does.
- Information that's within rounding error counts as none, however cheap it is to get.
- Costs may be of any finite size, and only their ratios matter. A plan's `minutes` stop at the
  largest double.
- With glibc, a call that runs out of memory also returns the process's free memory to the system, by
  `malloc_trim`.
- A history with a field that this version doesn't know is refused, since saving it again would lose
  that field.
- A history has a `stray_rarity` field only while N is set, so the version before strays can read it
  once they're turned off.
- The launcher saves `--strays N` at once, even if it then makes no trial. Its archive has strays
  whenever the history allows for them, and only then does it print their number.
- The launcher resumes only a history whose builds have its own names and dates. It saves where a
  link points, and refuses a link that leads nowhere.
- A launcher waits for any other that has the same history, by locking that file. So it writes a new
  history before the first trial, unless there's neither a trial to make nor a setting to save.
- A new history's mode comes from the umask. Saving keeps a history's group, its owner if the user may
  set that, and on Linux its access list. A save is refused if the group can't be kept and its bits
  differ from everyone else's, since they'd then apply to other people.
- Each save goes through a new file beside the history, `.launcher-draft-` and a random number. A
  launcher that's killed may leave one, which no later launcher removes.
