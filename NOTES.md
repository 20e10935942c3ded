# Notes

## Open questions
- **Can a build from before the fault crash too?** SPEC.md speaks of one crash, so the library takes
  every reported crash to be that one, and a crash proves that the build has the fault. The launcher
  has to leave out a run that died of something else. One wrong crash report on an old build makes
  the range wrong, until that trial is taken out of the saved history.
- **Does the fault stay, at one rate, once it has begun?** The library assumes so. It doesn't look
  for a fault that was fixed and came back, or that some testers' machines never show.

## Rules that must always hold
1. One clean run never rules a build out.
2. An unusable build is no evidence either way.
3. The range never separates builds that couldn't be tested apart.
4. The range never blames a build that's newer than one that crashed.
5. Trial counts survive saving and resuming exactly.
6. The confidence is honest: the range is right about as often as it says.
7. The next trial is the one that's expected to teach the most per minute, and is never on a build
   that's unusable.
