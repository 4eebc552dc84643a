# Notes

## Open questions about the spec
None.

## Rules that must always hold
1. My build is blamed on a revision only if it failed on two different consoles of that revision,
   and each of them passed the known good program afterward. So a revision with a single console
   can pass a build but never blame it.
2. Once a console is withdrawn, nothing that failed on it until then counts against any build, even
   after it returns. Its passes stand.
3. My build never costs more power cycles than its allowance, even if the worker is killed. Nor
   do more of its runs than that take a console out of service. Only a retest can raise the
   allowance, and never past the worker's `--max-allowance`.
4. A suspect or withdrawn console gets nobody's build until it passes the known good program.
5. I'm told that my build passed on a revision only if no failure there still stands, and it has as
   many passes there as were asked at its submission, and by each later request that the worker has
   taken.
6. A build that was accepted is never lost, and its report comes to say what the rack knows.
7. A console that a power cycle would cure comes back into service with nobody touching it.
8. Trouble with one build's file never keeps another build from its verdict.
9. A run counts only for the revision that its console had when it ran.
10. A request that was accepted, such as a retest or a shelving, is never lost, even if the worker
    is killed, and never erases a pass, a failure or a spent cycle.
11. Once the worker has taken my shelving, no run of that build starts until it's retested, even
    after a restart.
12. A build's shelvings and retests take effect in the order that they were made.
13. A crosscheck of my build starts only on a console that has passed the known good program since
    the first failure, and has run no other build since, even after a restart. A crosscheck is any
    run of a build that has a failure standing on another console of that revision.

## Other rules that a user would notice
- A build is its author, its title and its bytes. It arrives with the allowance that the worker has
  then, even if that's over `--max-allowance`. Submitting it again can raise its passes, but never
  lowers them, adds cycles or forgives lost runs. If it's submitted several times before the worker
  takes it, it arrives with the most passes that were asked, even by a file that's damaged.
- A retest or a shelving waits in the data folder until the worker takes it, which is after its
  build has arrived. Until then, the status and the report don't show it. Each one is taken once, so
  a restart doesn't forgive more runs, apply another `--max-allowance`, or undo a later request.
- The order of a build's requests doesn't depend on a clock. Two that are made at once may go in
  either order. One whose file can't be read holds up that build's later ones, and no other's.
- Requests that were made while the worker was stopped are taken before it starts any job.
- A shelved build's verdicts aren't frozen, as rules 2, 5 and 6 hold for it too. Withdrawing a
  console that it failed on can turn "blamed" into "inconclusive", or that into "passed". Submitting
  it again with more passes can turn "passed" into "inconclusive". It stays on the shelf either way.
- A shelved build's report still gains each new revision, as inconclusive. It says "It was shelved."
  only in place of waiting or asking for its file, so any other reason stands.
- A retest forgives lost runs even if it raises neither number. They stay in the report, and their
  cycles stay spent. A run that's still going when the worker takes the retest isn't forgiven.
- A retest doesn't release a build that's held back, which still needs its file.
- A file that's refused as empty or too large gives exit code 1, and nothing is written. A build
  that was accepted before that rule, even one that's still in the inbox, is run whatever its size.
- Names are 1 to 64 ASCII letters, digits, hyphens and underscores. Nobody signs in: whoever can
  write to the data folder can submit under any name.
- The rack needn't stand up to an author who cheats. A build's bytes are known by a 48-bit digest,
  so two files can be made to pass for one build, and the second then has the first one's verdict.
- The build with the fewest passes on a console's revision goes first, and the oldest on a tie. It
  runs on one console of each revision at a time. A console of a new revision is given all the old
  builds too. A build that's still in the inbox is as old as its latest submission.
- A build that fails on a console that then proves good, and gets the rest of its passes on others
  of that revision, is inconclusive there. It isn't tried again unless more passes are asked.
- Every free console that has a crosscheck first in line is checked if rule 13 needs that, even if
  another then gets the run. One that can't be reached for that check stays in service. If the
  worker dies during it, the console is cycled and stays in service. A check doesn't expire with
  time.
- Each run costs its build a power cycle, unless the game passes, or says that it failed and the
  console then passes its very next check. That's so even if the console or the worker was at fault,
  and it's never refunded. The allowance is for all revisions together. Any further cycles before
  the console is back in service are the console's.
- A build starts only if it has a power cycle to spare. So one that has used them all stays
  inconclusive when a failure is reopened. A run that says FAIL holds its cycle until the check.
- A console that has lost a build's run twice, as by a bad load, isn't given that build again, even
  after a withdrawal, until a retest. So the build may stay inconclusive with cycles to spare.
- Sending a program may take the whole `--answer-limit`, however the controller pauses. The wait for
  `LOADED` then has that limit again, from when the system has taken the last byte to send.
- Any run but a pass makes its console a suspect. So is a new console, which begins with a power
  cycle and a check.
- A check or a power cycle that goes wrong in any way withdraws the console, unless it's the worker
  that died. A withdrawn console is left as it is while it rests. It gets a new chance after each
  `--rest`, and at each restart. That's one power cycle and then straight away a check, even if its
  last check only said FAIL, or the last worker had already cycled it.
- A slot that can't be reached, or holds the wrong console, is logged and tried every 5 seconds. Its
  console is withdrawn for that only if it's a suspect, and stays out of reach for `--rest`. It then
  gets its new chance as soon as it's reached. One that's in service stays so, and the reports say
  that its builds are waiting for their turn.
- A list of consoles is refused if it's empty, or gives a name or an address twice. Host names are
  looked up for that at the start. If a slot still gets listed twice, as by a name that can't be
  looked up then, the tries at the wrong console cut off the right one's runs.
- Taking a console off the list withdraws it.
- A console's revision is fixed when it first passes the known good program, and a new board then
  needs a new name. Until then, each start takes the list's revision for it.
- Reports, and the status's columns of verdicts, show a revision only if one of its consoles is on
  the list or has ever passed the known good program. The status still has a row for each removed
  console, with the revision that it was last listed with.
- A file in the inbox that `rack submit` didn't write is logged and left there, and `retest` and
  `shelve` don't count it as a build. The worker doesn't read it again until it changes, or until a
  restart. Submitting the real build over it works. A file that couldn't be read is tried again.
- A stray or damaged file among the waiting requests is logged and left too, and holds up none.
- A build is held back if its stored file is missing, damaged or unreadable when a run is due. That
  costs no power cycle and changes no verdict, and the report asks for the build again. The log says
  why, then and at each start. A file of over half the worker's memory counts as unreadable.
- A held build's file is looked at again at each start, before any job, and every 30 seconds. Once
  it reads back whole, or is submitted again, the build goes on with its place, runs and allowance.
- Reports are rewritten as things change, about a second behind, so no verdict is final. That goes
  for a request for more passes too, which the status shows as soon as the worker has taken it. A
  report that's deleted comes back at its next change, or at a restart.
- The worker stops with exit code 1 if it can't write its journal.
- Nothing is ever deleted from the journal, the builds or the reports.
