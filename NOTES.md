# Notes

## Open questions about the spec
None.

## Rules that must always hold
1. My build is blamed on a revision only if it failed on two different consoles of that revision,
   and each of them passed the known good program afterward. So a revision with a single console
   can pass a build but never blame it.
2. Once a console is withdrawn, nothing that failed on it until then counts against any build, even
   after it returns. Its passes stand.
3. My build never costs more power cycles than its allowance, even if the worker is killed. Nor
   do more of its runs than that take a console out of service. Only a retest can raise the
   allowance, and never past the worker's `--max-allowance`.
4. A suspect or withdrawn console gets nobody's build until it passes the known good program.
5. I'm told that my build passed on a revision only if no failure there still stands, and it has as
   many passes there as were asked at its submission, and by each later request that the worker has
   taken.
6. A build or a request that was accepted is never lost, even if the worker is killed, and the
   build's report comes to say what the rack knows.
7. A console that a power cycle would cure comes back into service with nobody touching it.
8. Trouble with one build's file never keeps another build from its verdict.
9. A run counts only for the revision that its console had when it ran.
10. A build's shelvings and retests take effect once each, in the order that they were made, and
    never erase a pass, a failure or a spent cycle.
11. Once the worker has taken my shelving, no run of that build starts until it's retested, even
    after a restart.
12. A crosscheck of my build starts only on a console that has passed the known good program since
    the first failure, and has run no other build since, even after a restart. A crosscheck is any
    run of a build that has a failure standing on another console of that revision.

## Other rules that a user would notice

### Builds
- Names are 1 to 64 ASCII letters, digits, hyphens and underscores.
- A build is its author, its title and its bytes. It arrives with the allowance that the worker has
  then, even if that's over `--max-allowance`. Submitting it again can raise its passes, but never
  lowers them, adds cycles or forgives lost runs. If it's submitted several times before the worker
  takes it, it's as old as the latest, and needs the most passes that any asked, even a damaged one.
- A file that's refused as empty or too large gives exit code 1, and nothing is written. A build
  that's already in the inbox or the rack is run whatever its size.
- A stray or damaged file in the inbox or among the requests is logged and left there, and holds up
  nothing. One in the inbox is no build to `retest` or `shelve`, and isn't read again until it
  changes or the worker restarts. Submitting the real build over it works. A file that couldn't be
  read is tried again.
- A build is held back if its stored file is missing, damaged, unreadable or over half the worker's
  memory when a run is due. That costs no power cycle and changes no verdict. The report asks for
  the build again, and the log says why, then and at each start. The file is looked at again at each
  start, before any job, and every 30 seconds. Once it's whole, or is submitted again, the build
  goes on with its place, runs and allowance. A retest doesn't release it.

### Retests and shelvings
- A request waits until the worker takes it, which is after its build has arrived. Until then, the
  status and the report don't show it. A new worker takes the waiting ones before it starts any job.
- The order of a build's requests doesn't depend on a clock. Two that are made at once may go in
  either order. One whose file can't be read holds up that build's later ones, and no other's.
- A shelved build's verdicts aren't frozen. A withdrawal can turn "blamed" into "inconclusive", or
  that into "passed", and submitting it again with more passes can undo "passed". Its report gains
  each new revision, as inconclusive. It says "It was shelved." only in place of waiting or asking
  for its file, so any other reason stands.

### Runs and power cycles
- A build runs on one console of each revision at a time. A console of a new revision is given all
  the old builds too.
- A build that fails on a console that then proves good, and gets the rest of its passes on others
  of that revision, is inconclusive there. It isn't tried again unless more passes are asked.
- A run's power cycle is charged even if the console, the connection or the worker was at fault, and
  is never refunded, even when the failure is reopened. A run that says FAIL ties up its cycle until
  the check. Any further cycles before the console is back in service are the console's.
- A console that has lost a build's run twice, as by a bad load, isn't given that build again, even
  after a withdrawal, so the build may stay inconclusive with cycles to spare. Any retest forgives
  the runs that were lost before the worker took it, even if it raises neither number. They stay in
  the report.
- Every free console that has a crosscheck first in line is checked if rule 12 needs that, and then
  chooses afresh, so another may get the run. That check costs no build a cycle, and doesn't expire
  with time.

### Consoles
- Any run but a pass makes its console a suspect. So is a new console, which begins with a power
  cycle and a check.
- A check or a power cycle that goes wrong in any way withdraws the console, unless it's the worker
  that died. Then the console is cycled, and keeps its standing.
- A withdrawn console is left as it is while it rests. It gets a new chance after each `--rest`, and
  at each restart. That's one power cycle and then straight away a check, even if its last check
  only said FAIL, or the last worker had already cycled it.
- A slot that can't be reached, or holds the wrong console, is logged and tried every 5 seconds. Its
  console is withdrawn for that only if it's a suspect, and stays out of reach for `--rest`. It then
  gets its new chance as soon as it's reached. One that's in service stays so, even if it's due a
  check for a crosscheck, and the reports say that its builds are waiting for their turn.
- Sending a program may take the whole `--answer-limit`, however the controller pauses. The wait for
  `LOADED` then has that limit again, from when the system has taken the last byte to send.
- A list of consoles is refused if it's empty, or gives a name or an address twice. Host names are
  looked up for that at the start. If a slot still gets listed twice, as by a name that can't be
  looked up then, the tries at the wrong console cut off the right one's runs.
- A console's revision is fixed when it first passes the known good program. A list that changes it
  is then refused, so a new board needs a new name. Until then, each start takes it from the list.

### Reports and the data folder
- Reports, and the status's columns of verdicts, show a revision only if one of its consoles is on
  the list or has ever passed the known good program. The status still has a row for each removed
  console, with the revision that it was last listed with.
- Reports are rewritten as things change, so no verdict is final. They're about a second behind the
  status, so one may still say "passed" for that long after a request for more passes is taken, or
  until the restart if the worker dies then. A report that's deleted comes back at its next change,
  or at a restart.
- The worker stops with exit code 1 if it can't write its journal.
- `status` can fail as busy while a worker is starting. `retest` and `shelve` try again instead.
- Nothing is ever deleted from the journal, the builds or the reports.
