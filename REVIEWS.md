# Reviews

## 2027-01-07, of 36852f0
One bug, in the worker's use of memory. I saw no panic. Nor did I see a verdict that breaks SPEC.md,
an overspent allowance or a lost request, except where I damaged or forged a file (5, 6 and 9).

### What I tried
All of it ran on the built program, against scripted consoles on real sockets.
- Four racks of 6 flaky consoles and 24 builds, with 6 authors shelving, retesting and submitting
  at once, through 100 kills and stops. No shelved build was loaded, each build's last request won,
  the consoles' own counts of power cycles were within the allowances, and the reports matched the
  status.
- Shelving from the inbox, during a run, twice, and before a new revision.
- 3,000 builds on 12 consoles, which took 5 s and arrived in order. A 64 MiB build on 1 to 24.
- `FAIL` lines of 1,024 and 1,025 bytes, control characters, bad UTF-8, CR LF, progress that falls
  or overflows, dropped links, a paused worker, the largest allowance and very long time limits.
- A second worker, a data folder that's linked or is replaced in use, and builds from a pipe. Links
  inside the data folder that lead out of it are refused, with a message.
- Stray files, links and pipes among the waiting files. A journal that's cut, changed or missing.

I didn't try a power cut, a full disk, a file that can't be read, or a second user.

### Bugs
**1. A large build takes memory for nearly every idle console, though only one loads it.**
- Input: list 24 consoles of one revision, start the worker, and let them all come into service.
  Then submit one build of 64 MiB that passes.
- Right answer: a peak of about 128 MiB. README.md says that the worker needs about twice a build's
  size "for each console that's loading it", and the consoles saw just one `LOAD` of it.
- What it did: the worker's peak (VmHWM) was 1,377 MiB. It was 544 MiB with 8 consoles, and 131 MiB
  with one. So a machine that's sized by README.md is ten times too small. I saw no crash, on a
  machine with memory to spare. The time grows too: `--passes 20` took 15 s with 24 consoles and
  2.7 s with one, for the same 20 runs.

### For the owner to decide
I saw each of these. I don't count them as bugs, but each could hurt someone.
1. **A shelved build's verdicts can still change,** though the ticket says that it keeps them (the
   open question in NOTES.md). Shelve a build that has passed, and submit it again with
   `--passes 5`: it becomes `inconclusive (1/5)`, and isn't run. Shelve a blamed one, and take one
   of its two consoles off the list: it becomes inconclusive. SPEC.md asks for the second, but not
   for the first.
2. **A game that passes but leaves its console unfit gets the next build blamed.** I had each
   console hang on any other program after one such game, until it was cycled. That game passed
   10 times at no cost. A good build then hung on both consoles, paid 2 cycles and was blamed, since
   each console was cycled before its check. Should a crosscheck start from a fresh boot?
3. **Many passes on flaky consoles get good builds blamed,** as README.md warns. With 7% of runs
   failing at random, that happened in each of the four racks above. One report said
   `blamed (59/84)`, after 59 passes.
4. **Only the worker's own user can read the journal.** Under umask 002 the inbox and the requests
   were open to the group, but the journal was mode 0700. `status` reads it, and so do `retest` and
   `shelve` once a build has left the inbox. So members with their own logins should be able to
   submit, but not to shelve. I saw the modes, and didn't try it as another user.
5. **A journal that has lost its end,** as in a bad copy, opens as far as it goes. Cut in half, it
   forgot a build's shelving and its spent cycles, and the build ran again. The worker logged only
   that 27 bytes were being removed, and `status` gave no warning. A changed byte is refused.
6. **A shelving whose waiting file is damaged is dropped.** The build runs, and the log says that
   `rack shelve` didn't write the file. Its author isn't told.
7. **A console that's in service and then can't be reached stays "in service".** A build that needs
   it for a crosscheck is "waiting for its turn" for as long as that lasts. Only the log says why.
8. **A bad console can use up a build's last cycle.** With `--allowance 2`, a blamed build became
   "inconclusive. It has used up its power cycles." when one of its consoles was withdrawn, and
   stayed so after that came back. The report doesn't say that a retest would help.
9. **A digest can be forged with a short script.** The files `ok 8874065` and `hang 30666042`, with
   no line feed, are both 632b07d3c442. Under one author and title, the second was "passed" without
   being run.

`status` also failed with "try again: busy" once in 3,737 calls, while the worker was being killed
and restarted. That's no wrong answer, so I don't count it.
