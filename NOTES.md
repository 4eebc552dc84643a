# Notes

## Open questions about the spec
- **Must the two consoles that blame a build be of one revision?** We say yes, since a verdict is
  for one revision. So a revision with a single console can pass a build but never blame it.
- **What if a build fails on a console that then proves good, and passes on another?** We call that
  inconclusive, and stop there: every further try would be another chance for an old console to
  supply a second failure.
- **How far back does a withdrawal reach?** We reopen every failure ever seen on that console, and
  they stay reopened after it returns. Its passes stand.
- **Which power cycles are a build's?** We charge one for each of its runs that doesn't end with the
  game's own pass or fail, even if the console or the worker was at fault, and never refund it. The
  allowance is for all revisions together. Cycles after the known good program, and repeats of a
  cycle that wasn't confirmed, are the console's.

## Rules that must always hold
1. My build is blamed on a revision only if it failed on two different consoles of that revision,
   and each of them passed the known good program afterward.
2. Once a console is withdrawn, nothing that failed on it until then counts against any build.
3. My build never costs more power cycles than its allowance, even if the worker is killed.
4. A suspect or withdrawn console gets nobody's build until it passes the known good program.
5. I'm told that my build passed on a revision only if it did, and no failure there still stands.
6. A build that was accepted is never lost, and its report comes to say what the rack knows.
