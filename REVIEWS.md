# Reviews

## 2027-01-07, of 36852f0
One bug, in the worker's use of memory. I saw no panic. Nor did I see a verdict that breaks SPEC.md,
an overspent allowance or a lost request, except where I damaged or forged a file (5, 6 and 9).

### What I tried
All of it ran on the built program, against scripted consoles on real sockets.
- Four racks of 6 flaky consoles and 24 builds, with 6 authors shelving, retesting and submitting
  at once, through 100 kills and stops. No shelved build was loaded, each build's last request won,
  the consoles' own counts of power cycles were within the allowances, and the reports matched the
  status.
- Shelving from the inbox, during a run, twice, and before a new revision.
- 3,000 builds on 12 consoles, which took 5 s and arrived in order. A 64 MiB build on 1 to 24.
- `FAIL` lines of 1,024 and 1,025 bytes, control characters, bad UTF-8, CR LF, progress that falls
  or overflows, dropped links, a paused worker, the largest allowance and very long time limits.
- A second worker, a data folder that's linked or is replaced in use, and builds from a pipe. Links
  inside the data folder that lead out of it are refused, with a message.
- Stray files, links and pipes among the waiting files. A journal that's cut, changed or missing.

I didn't try a power cut, a full disk, a file that can't be read, or a second user.

### Bugs
**1. A large build takes memory for nearly every idle console, though only one loads it.**
- Input: list 24 consoles of one revision, start the worker, and let them all come into service.
  Then submit one build of 64 MiB that passes.
- Right answer: a peak of about 128 MiB. README.md says that the worker needs about twice a build's
  size "for each console that's loading it", and the consoles saw just one `LOAD` of it.
- What it did: the worker's peak (VmHWM) was 1,377 MiB. It was 544 MiB with 8 consoles, and 131 MiB
  with one. So a machine that's sized by README.md is ten times too small. I saw no crash, on a
  machine with memory to spare. The time grows too: `--passes 20` took 15 s with 24 consoles and
  2.7 s with one, for the same 20 runs.

### For the owner to decide
I saw each of these. I don't count them as bugs, but each could hurt someone.
1. **A shelved build's verdicts can still change,** though the ticket says that it keeps them (the
   open question in NOTES.md). Shelve a build that has passed, and submit it again with
   `--passes 5`: it becomes `inconclusive (1/5)`, and isn't run. Shelve a blamed one, and take one
   of its two consoles off the list: it becomes inconclusive. SPEC.md asks for the second, but not
   for the first.
2. **A game that passes but leaves its console unfit gets the next build blamed.** I had each
   console hang on any other program after one such game, until it was cycled. That game passed
   10 times at no cost. A good build then hung on both consoles, paid 2 cycles and was blamed, since
   each console was cycled before its check. Should a crosscheck start from a fresh boot?
3. **Many passes on flaky consoles get good builds blamed,** as README.md warns. With 7% of runs
   failing at random, that happened in each of the four racks above. One report said
   `blamed (59/84)`, after 59 passes.
4. **Only the worker's own user can read the journal.** Under umask 002 the inbox and the requests
   were open to the group, but the journal was mode 0700. `status` reads it, and so do `retest` and
   `shelve` once a build has left the inbox. So members with their own logins should be able to
   submit, but not to shelve. I saw the modes, and didn't try it as another user.
5. **A journal that has lost its end,** as in a bad copy, opens as far as it goes. Cut in half, it
   forgot a build's shelving and its spent cycles, and the build ran again. The worker logged only
   that 27 bytes were being removed, and `status` gave no warning. A changed byte is refused.
6. **A shelving whose waiting file is damaged is dropped.** The build runs, and the log says that
   `rack shelve` didn't write the file. Its author isn't told.
7. **A console that's in service and then can't be reached stays "in service".** A build that needs
   it for a crosscheck is "waiting for its turn" for as long as that lasts. Only the log says why.
8. **A bad console can use up a build's last cycle.** With `--allowance 2`, a blamed build became
   "inconclusive. It has used up its power cycles." when one of its consoles was withdrawn, and
   stayed so after that came back. The report doesn't say that a retest would help.
9. **A digest can be forged with a short script.** The files `ok 8874065` and `hang 30666042`, with
   no line feed, are both 632b07d3c442. Under one author and title, the second was "passed" without
   being run.

`status` also failed with "try again: busy" once in 3,737 calls, while the worker was being killed
and restarted. That's no wrong answer, so I don't count it.

## 2027-01-07, a second review, of b9a101d
One more bug, in the time that a load is given. I saw no panic, no overspent allowance and no lost
build or request. The code hasn't changed since the review above, so I didn't retry its findings.

### What I tried
All of it ran on the built program, against scripted consoles on real sockets.
- Slow controllers, in real time: a boot of 100 s, steady loads of up to 157 s at 11 to 92 KB/s, and
  pauses before and after a load's bytes.
- A full disk, I/O errors and refused files, injected into the worker's system calls in 184 runs.
  Each time, the next worker reached the right verdicts, with every request and spent cycle.
  `submit` and `shelve` exit with 1 and leave no file when they can't save.
- Data folders written by four older versions, whose workers were killed. They open with the same
  verdicts, and their builds can be shelved. The oldest shows more cycles used, as a `FAIL` can now
  cost one.
- 300 builds with 100 passes each on 3 revisions. The 90,000 runs took 216 s and 12 MiB. After that,
  `status`, `shelve` and a restart each took about 0.1 s or less.
- Lists of consoles with IPv6, a byte-order mark, odd keys, or from a pipe. Odd `--data` paths, the
  longest names, and names that start with a hyphen. Backing up the data folder while it's in use.
- A line that's split by a `PING` or cut off, a million `PROGRESS` lines, and a build that looks like
  the protocol or is the known good program.

I didn't try a power cut, a second user, or a machine that's short of memory.

### Bugs
**1. A load that pauses for 30 s is lost, whatever `--answer-limit` says, and the build pays.**
- Input: five consoles of one revision, and `work --answer-limit 10m`. After the line `LOAD size` of
  a large program, each controller waits 35 s, as if erasing its cartridge, and then reads the bytes
  and answers as it should. Submit a good build of 8 MiB.
- Right answer: passed, with 0 of 10 power cycles used. `rack work --help` says that the option is
  "how long a controller may take to load, boot or answer", and PROTOCOL.md sets no other limit.
- What it did: it gave up each load after about 30 s, with "was lost: the peer timed out". After ten
  of those, the report said "Power cycles used: 10 of 10" and "inconclusive. It has used up its
  power cycles." The build never ran, and all five consoles passed their checks.
- It's the same under the default limit of 60 s, where a pause of 29 s passed and one of 32 s didn't.
  A pause of 40 s lost a build of 1 MiB, but not one of 32 KiB, and did no harm if it came after the
  bytes. So the operator sees timeouts on the larger builds, and the option for that doesn't help.

### For the owner to decide
I saw each of these. I don't count them as bugs, but each could hurt someone.
1. **One mistyped name in the list changes verdicts for good.** I listed a1 as "al", ran the worker
   for a second, and corrected it. That withdrew a1, and the log didn't say so. A shelved build went
   from blamed to inconclusive. One that fails on a1 every time, and had passed on a2, went from
   inconclusive to **passed**. NOTES.md allows this, but should so small a slip do it unannounced?
2. **A console that passes the known good program but fails every game is never withdrawn.** With
   one such among three, none of 30 good builds passed: all ended inconclusive. It failed quickly,
   so it was free for each next build. It stayed "in service", and `status` didn't point to it.
3. **A console that locks up when left idle never comes back once it's withdrawn.** It's cycled
   before its rest and checked after it, so it's stuck again by then. With a lock-up after 2 s and
   `--rest 3s`, it lost all ten checks that I watched, though it passes one straight after a cycle.
   Does rule 7 of NOTES.md, on what a power cycle would cure, cover this?
4. **Two workers with different data folders can share the consoles,** as when a second is started
   in the wrong folder. Neither refuses, and each cuts off the other's jobs. A good build paid 4
   cycles, and ended at 6 of 30 passes with "No console of this revision is left to try."
5. **A slot can still be listed twice,** as NOTES.md warns. With `127.0.0.1` and `0.0.0.0` on one
   port, a good build paid a cycle and the healthy console was withdrawn, within 20 s.
6. **A build runs while its shelving can't be read.** I shelved it with the worker stopped, and then
   made reading that file fail. The worker logged that and ran the build, which hung and paid a cycle.
   It also ran when the folder of requests couldn't be listed, and there the next worker took the
   shelving. Should a build wait while a request for it can't be read?
7. **A stray file in the inbox with two dots in its name is read over and over,** though the log
   says that it's ignored. A `comet.final.iso` of 700 MiB took half a core, and the worker went from
   3 MiB to 703 MiB. As `comet.iso` it cost nothing. Other builds still got their verdicts.
8. **The list of consoles can't be kept in the data folder.** `--consoles data/consoles.json` is
   refused at the start, and so is `--data .` with the list beside it. The message says why, but
   README.md doesn't warn of it.
