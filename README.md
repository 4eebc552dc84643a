# Old console test rack
`rack` runs club members' game builds on a rack of unreliable consoles, all at once, and works out
whether each failure belongs to the build or the machine. It listens for progress, cycles the power
after a hang, crosschecks the failure on another console, and runs a known good program on the
suspect. A console that doesn't pass that is withdrawn, and its failures are reopened. It's rested,
cycled and checked again until it does.

Each author gets a report with a verdict for each board revision:

| Verdict | Meaning |
|-|-|
| passed | It has the passes that were asked, and any failure was put down to a withdrawn console. |
| blamed | It failed on two consoles, and both then passed the known good program. |
| inconclusive | Neither, so far. The report says why. |

A console can be stuck before a build reaches it, from being idle or from a game that passed. So a
crosscheck, which is any run of a build that has a failure standing on another console of that
revision, starts only on a console that has passed the known good program since that failure, and
has run no other build since. Any other console with a crosscheck first in line is checked, and then
chooses afresh. That check costs no build a power cycle, and withdraws the console if it goes wrong.

Other runs get no such check, so **the first failure stands, though it may be the console's.** A
good build that hangs on a stuck console pays a power cycle, and ends inconclusive.

## Try it
`bench` is a pretend console, whose programs are text files. PROTOCOL.md says how to attach real ones.

    stet build src/main.stet -o tmp/rack
    stet build src/bench/main.stet -o tmp/bench
    cd tmp

    ./bench a1 A --listen 127.0.0.1:7001 &
    ./bench a2 A --listen 127.0.0.1:7002 &
    ./bench b1 B --listen 127.0.0.1:7003 &
    ./bench b2 B --listen 127.0.0.1:7004 --flaky 100 &
    echo '[{"name": "a1", "revision": "A", "address": "127.0.0.1:7001"},
           {"name": "a2", "revision": "A", "address": "127.0.0.1:7002"},
           {"name": "b1", "revision": "B", "address": "127.0.0.1:7003"},
           {"name": "b2", "revision": "B", "address": "127.0.0.1:7004"}]' > consoles.json
    echo 'known good' > good.rom
    ./rack work --consoles consoles.json --known-good good.rom --silence 1s &

    echo 'hang on A' > comet.rom
    ./rack submit ann comet comet.rom
    sleep 12
    ./rack status
    cat data/reports/ann/comet.*.txt
    kill $(jobs -p)

A build can't be empty, or larger than 64 MiB (67,108,864 bytes), and nor can the known good
program. The worker needs about a build's size in memory for each console that's loading it, and
next to none for the others.

`rack work --help` lists the allowance of power cycles and the time limits. Everything is kept in
./data, or the folder that `--data` names. Ctrl-C lets the running jobs end, and a second one doesn't
wait. To add or remove a console, edit the list and restart the worker. A mistyped revision can be
corrected the same way, until that console first passes the known good program.

## Ask for a harder test
A build that only fails some of the time can get one lucky pass. So ask for more, up to 100:

    ./rack submit --passes 5 ann comet comet.rom
    ./rack retest ann.comet.44c7023e0bae --passes 20 --allowance 15

The passes are for each revision, on any of its consoles. Testing there goes on until the build has
them all, or has failed on two consoles. The status and the report show the count, as in
`inconclusive (3/5)`. Each console takes the build with the fewest passes on its revision, so a long
test doesn't hold up a newcomer.

**More passes also give a flaky console more chances to fail a good build.** One such failure leaves
the verdict inconclusive, and one on each of two consoles gets the build blamed, unless they're
withdrawn.

`retest` takes the name that `status` shows, and `--passes`, `--allowance` or both. It works on any
submitted build, whether or not the worker is running. Both numbers are new totals, and one that's
no higher than the build's changes nothing. The build keeps its age, its runs and its spent cycles,
and isn't rerun where it's blamed. Each retest also lets a console that has lost the build twice try
it again. A request for more power cycles than `rack work --max-allowance` (30 by default) counts as
one for that many, and the worker's log says so.

## Shelve a build
Once you've moved on from a build, spare the consoles:

    ./rack shelve ann.comet.44c7023e0bae

Like `retest`, this works on any submitted build, whether or not the worker is running. Once the
worker has taken the request, no run of that build starts, even on a new revision. One that's under
way ends and counts as usual. The status then reads like `2 of 10, shelved`, and the report says so
too. The build keeps its runs and their verdicts, but withdrawing a console still takes away the
failures that depended on it, and submitting it again with more passes still calls for them.

Any retest, even `--passes 1`, takes it off the shelf with its age, runs and spent cycles.
Submitting it again doesn't. A build's shelvings and retests take effect in the order that they were
made.

## What's proved
These hold for every sequence of events that the worker can record:
- A build is blamed on a revision exactly when it failed on two different consoles of that revision,
  each then passed the known good program, and neither has been withdrawn since that failure.
- It passes exactly when it has as many passes on that revision as the most that were asked, at its
  arrival or since, and every console there that it failed on has since been withdrawn.
- A build keeps the allowance that it arrived with, until a retest of its own raises it. No build
  arrives twice, no retest or shelving is taken twice, and no two consoles share a name.
- A shelving, or a request for more passes or power cycles, changes no run, spent cycle, console or
  build's age. A shelved build's verdicts still follow the first two rules, so they can change.
- Once the worker has taken a build's shelving, no run of it starts until a retest of its own. Any
  retest takes it off the shelf, and nothing else does.
- A console's revision never changes once it has passed the known good program, so a run counts only
  for the revision that its console had when it ran.
- The power cycles that come straight after a build's runs never outnumber its allowance. That
  leaves out a cycle that has to be tried again, and the first after a console is put back on the
  list.
- A console does one job at a time. It isn't cycled straight after a good boot, a program that
  passed, or a build that said `FAIL`, except that one which has booted but still needs its check
  may be given a whole new chance.
- A console gets a build only if it has passed a check, which is a run of the known good program.
  Since then, every run on it has to have passed, and it can't have been withdrawn.
- An idle console's next job is a power cycle if it needs one, as it does after any check that it
  doesn't pass. Next comes a check, if it's in doubt. Otherwise it gets the build that's due there
  with the fewest passes on its revision, or the oldest on a tie, or a check if the next rule calls
  for one. It has no job only if none is due.
- The worker starts a crosscheck only on a console that has passed a check since the failure, and
  has run no other build since that check. Runs that an older worker started may have gone without.
- A build is due on a console exactly when all of these hold:
  - It isn't shelved or held back for its file, and it has a power cycle to spare.
  - On that revision, it's short of passes, isn't running, and hasn't failed on two consoles.
  - It hasn't failed on this console. A retest doesn't forgive a failure.
  - This console hasn't lost its run twice, as by a bad load, since its latest retest.
- A failure that a withdrawal has reopened doesn't count in that list. But the build is run again
  only if it's due, so not if it's shelved or out of power cycles.
- A run that says `FAIL` costs a power cycle, unless the console passes its very next check.

These hold for the code that makes the events:
- `submit` never hands in a build that's empty or over 64 MiB, and the worker never starts with such
  a known good program.
- At a start, each console takes the list's revision, and that's refused only for one that has
  passed the known good program.
- The worker runs a program or cycles the power only after that job's start is written to the
  journal, and just once for it. The program is the known good one for a check, and otherwise
  matches that build's digest. The outcome that it records is the link's answer for that job.
- An error in reading a build's file for a run doesn't stop the worker. When it looks at that file
  again, it lets the build go on only if the bytes match the digest.
- A run passes only if the controller's last line was `PASS`, fails only if that began with `FAIL`,
  and hangs only if it was `PONG`, which shows that the link still works. So a link that breaks or
  goes quiet can't get a build blamed, though it does cost the build a power cycle.
- Every event is written to the journal before it takes effect, and its bytes read back as itself.
- A build leaves the inbox only after bytes that match its digest have been saved durably, and the
  ledger has it, with at least the passes in its file's name. Submitting it again is never a retest.
- `retest` and `shelve` succeed only once a request is saved durably. That file is removed only
  after the ledger has taken the request, which raises no allowance past the worker's maximum.

## Where the proofs stop
A proof of what a function answers covers the calls that return, so it doesn't rule out a panic or a
stall. The proofs trust Stet's libraries to save what they say that they've saved. They also trust
the journal to be whole: one that has lost its end, as in a bad copy, still opens, and forgets its
latest runs, spent cycles and shelvings. These are only tested:
- That the worker gets round to each next job, rests a withdrawn console, and finishes its work.
- That a console which a power cycle would cure comes back into service, and that a withdrawn one's
  check comes straight after its power cycle, even at a restart.
- That a build's runs take consoles out of service no more often than its allowance, and that this
  also covers the power cycle after a check that its `FAIL` led to.
- When a program has been quiet or has run for too long, and that each option sets its own limit.
- That a load may take the whole `--answer-limit`, however the controller pauses.
- That a run which goes well is recorded as such, and not as lost.
- That a build's digest covers all of its bytes. It's too short to stop a forgery (NOTES.md).
- The bytes that are sent to a controller, the test of their CRC, the reading of its lines, and
  which slot a task talks to. The simulated consoles count their own power cycles.
- That a build whose file is no good, or too large for memory, is held back alone and at no cost,
  and goes on once the file is mended.
- That idle consoles don't read a build's file, or add to the memory that it takes.
- That a worker reads a stray file in the inbox just once, until that file changes, and never holds
  it whole in memory.
- That a file of 1 byte to 64 MiB is accepted, and that refusing one writes nothing.
- That builds arrive in the order that they were submitted, and are saved under the right paths.
- That the numbers on the command line reach the ledger, that a build which is submitted twice
  arrives with the higher number of passes, and that `retest` and `shelve` find just the submitted
  builds, and ask for the right thing of the right one.
- That a build's shelvings and retests reach the ledger in the order that they were made, and that a
  new worker takes those that are waiting before it starts any job.
- That a restart ends the interrupted jobs and removes the unlisted consoles, and that the journal
  and the builds and requests survive kills, power cuts and a failing disk.
- That the reports and the status show the right revisions, the verdicts, the passes, the cycles
  used and what's shelved, and that the reports keep up. They're about a second behind, so a report
  may still say "passed" for that long after a request is taken, or until the restart if the worker
  dies then.

Each event is checked at run time, before it's recorded and again when the journal is read. So are
the list of consoles, and each stored build's digest before it's run.
