# Old console test rack
`rack` tests a homebrew club's games on old, unreliable consoles, and works out whether each failure
is the fault of the game or of the machine. An operator keeps a worker running beside the consoles.
Authors submit builds of their games, and get a report with a verdict for each board revision.

## Try it
You don't need any hardware for this. `bench` is a pretend console, whose programs are text files.
Run these commands in bash, from the top of the project. They start four consoles, of which b2 is
broken, and a worker. Then they submit a game that hangs on revision A.

```sh
stet build src/main.stet -o tmp/demo/rack
stet build src/bench/main.stet -o tmp/demo/bench
cd tmp/demo

./bench a1 A --listen 127.0.0.1:7001 2>> bench.log &
./bench a2 A --listen 127.0.0.1:7002 2>> bench.log &
./bench b1 B --listen 127.0.0.1:7003 2>> bench.log &
./bench b2 B --listen 127.0.0.1:7004 --flaky 100 2>> bench.log &
echo '[{"name": "a1", "revision": "A", "address": "127.0.0.1:7001"},
       {"name": "a2", "revision": "A", "address": "127.0.0.1:7002"},
       {"name": "b1", "revision": "B", "address": "127.0.0.1:7003"},
       {"name": "b2", "revision": "B", "address": "127.0.0.1:7004"}]' > consoles.json
echo 'known good' > good.rom
./rack work --consoles consoles.json --known-good good.rom --silence 1s 2> worker.log &

echo 'hang on A' > comet.rom
./rack submit ann comet comet.rom
sleep 12
./rack status
cat data/reports/ann/comet.*.txt
kill $(jobs -p)
```

`submit` says where to find the report:

```text
The report will be in data/reports/ann/comet.44c7023e0bae.txt
```

`status` shows that the worker has found the broken console, and has settled both verdicts:

```text
CONSOLE  REVISION  STANDING    JOB
a1       A         in service  -
a2       A         in service  -
b1       B         in service  -
b2       B         withdrawn   -

BUILD                   POWER CYCLES  A       B
ann.comet.44c7023e0bae  2 of 10       blamed  passed
```

Ann's report gives the evidence. In yours, a1 and a2 may have changed places.

```text
comet, by ann (build 44c7023e0bae)
Power cycles used: 2 of 10

Revision A: blamed. It failed on a1 and a2, and both then passed the known good program.
  - On a1 it hung: no progress after 3 (a1 then passed the known good program)
  - On a2 it hung: no progress after 3 (a2 then passed the known good program)

Revision B: passed
  - On b1 it passed
```

## How a build is judged
The worker loads a build on a console and listens for its progress. The build fails if it says
`FAIL`, or if it hangs, in which case the worker also cycles the power. After a failure, the worker
does two things:
- It *crosschecks* the build, by running it on another console of the same revision.
- It *checks* the console, by running a known good program on it. A console that doesn't pass is
  *withdrawn*, and the failures that it has had no longer count. It's rested, cycled and checked
  again until it passes.

| Verdict | Meaning |
|-|-|
| passed | It has the passes that were asked, and any failure was put down to a withdrawn console. |
| blamed | It failed on two consoles, and both then passed the known good program. |
| inconclusive | It has neither passed nor been blamed so far. The report says why. |

Power cycles wear the consoles, so each build has an *allowance* of them, which is 10 unless
`rack work --allowance` says otherwise. That's for all revisions together. A run costs one cycle,
unless it passes, or says `FAIL` on a console that then passes its very next check. A build with no
cycle to spare isn't run again, even if its verdict is still inconclusive.

A console can be stuck before a build reaches it, from being idle or from a game that passed. So the
worker checks a console before a crosscheck, unless it has just proved good. Other runs get no such
check, so **the first failure stands, though it may be the console's.** A good build that hangs on a
stuck console pays a power cycle, and ends inconclusive.

## For authors
`rack submit AUTHOR TITLE FILE` hands in a build, which can't be empty or larger than 64 MiB
(67,108,864 bytes). Like `retest` and `shelve`, it works whether or not the worker is running.

### Ask for a harder test
A build that only fails some of the time can get one lucky pass. So ask for more, up to 100:

    ./rack submit --passes 5 ann comet comet.rom
    ./rack retest ann.comet.44c7023e0bae --passes 20 --allowance 15

The passes are for each revision, on any of its consoles. Testing there goes on until the build has
them all, or has failed on two consoles. The status and the report show the count, as in
`inconclusive (3/5)`.

**More passes also give a flaky console more chances to fail a good build.** One such failure leaves
the verdict inconclusive, and one on each of two consoles gets the build blamed, unless they're
withdrawn.

`retest` takes the name that `status` shows, and `--passes`, `--allowance` or both. Both numbers are
new totals, and one that's no higher than the build's changes nothing. The build keeps its age, its
runs and its spent cycles, and isn't rerun where it's blamed. A request for more power cycles than
`rack work --max-allowance` (30 by default) counts as one for that many, and the worker logs that.

### Shelve a build
Once you've moved on from a build, spare the consoles:

    ./rack shelve ann.comet.44c7023e0bae

Once the worker has taken the request, no run of that build starts, even on a new revision. One
that's under way ends and counts as usual. The status then reads like `2 of 10, shelved`, and the
report says so too. Any retest, even `--passes 1`, takes the build off the shelf. Submitting it
again doesn't.

## For the operator
PROTOCOL.md says how to attach real consoles, and `rack work --help` lists the time limits. The
known good program has the same limits on its size as a build. The worker needs about a build's size
in memory for each console that's loading it, and next to none for the others.

Everything is kept in ./data, or the folder that `--data` names. That includes the *journal*, which
records every job and request, so that a new worker can carry on from the last one. Ctrl-C lets the
running jobs end, and a second one doesn't wait. To add or remove a console, edit the list and
restart the worker. Taking a console off the list withdraws it.

Know these limits before you set up a rack:
- A console that passes the known good program but fails every game stays in service.
- A mistyped name in the list withdraws the real console, which can change verdicts for good.
- The list of consoles can't be kept in the data folder.
- Two workers with different data folders aren't stopped from sharing a console's slot, where they
  cut off each other's runs.
- The journal is made readable only by the worker's user. `status` needs it, and so do `retest` and
  `shelve` of a build that has arrived, which is one that the worker has taken from the inbox.
- A build still runs while its shelving's file is damaged or unreadable.
- A journal that has lost its end, as in a bad copy, still opens, and forgets its latest runs, spent
  cycles and shelvings.
- The rack trusts its authors. Whoever can write to the data folder can submit under any name. A
  build is known by a 48-bit digest, so a second file can be forged to get the first one's verdict.

NOTES.md has the finer rules.

## What's proved, and what's only tested
The proofs hold for every order of jobs and requests that the worker can record. They don't rule out
a crash or a stall, and they trust Stet's libraries to save what they say that they've saved. The
list of consoles and each entry of the journal are checked whenever they're read.

### An author can trust a verdict
These are proved:
- A build is blamed on a revision exactly when it failed on two different consoles of that revision,
  each then passed a check, and neither has been withdrawn since its failure.
- It passes on a revision exactly when it has as many passes there as each submission and retest
  that the worker has taken asked for, and every console there that it failed on has since been
  withdrawn.
- A run counts only for the revision that its console had when it ran.
- A run counts as a pass or a `FAIL` only if the console's controller said so, and as a hang only if
  the controller still answered. So a broken connection can't get a build blamed.
- A crosscheck starts only on a console that has passed a check since the failure, and has run no
  other build since that check. Runs by older versions of `rack` may have gone without.
- The file that the worker picks for a run matches the build's digest, and the one for a check is
  the known good program.

It's only tested that the digest covers the whole file, that the right bytes reach the right
console, that its answers are read correctly, and that each time limit works. The reports and the
status are only tested too, both for what they show and for keeping up.

### An author's build gets its turn
These are proved:
- A free console chooses the waiting build with the fewest passes on its revision, and the oldest on
  a tie, so a long test doesn't hold up a newcomer. For a crosscheck, it may be checked first.
- A build that's short of passes on a revision is passed over there only if it's shelved, is held
  back for a bad file, has no cycle to spare, is running on that revision or has failures standing
  on two of its consoles. A console also passes over a build whose failure on it still stands, or
  whose run it has lost twice since the latest retest.
- An error in reading a build's file for a run doesn't stop the worker. When it looks at that file
  again, it lets the build go on only if the bytes match the digest.

It's only tested that builds arrive in the order of their submission, that the worker gets round to
each job and finishes its work, and that a held build goes on once its file is mended.

### An author's builds and requests aren't lost
These are proved:
- `submit` never hands in a build that's empty or over 64 MiB. A build leaves the inbox only after
  the worker has saved a copy, and recorded it with at least the passes in that file's name.
- `retest` and `shelve` succeed only once the request is saved. Its file is removed only after the
  worker has recorded it, and no request is taken twice.
- No request changes a build's runs, spent cycles or age.
- Once the worker has taken a shelving, no run of that build starts until it's retested.

It's only tested that the commands find the right build and pass on the right numbers, that a
build's requests take effect in order, and that a new worker takes the waiting ones before it starts
a job. Recovery from kills, power cuts and a failing disk is only tested too.

### The operator's consoles are looked after
These are proved:
- The power cycles that come straight after a build's runs never outnumber its allowance. That
  leaves out a cycle that has to be tried again, and the first after a console is put back on the
  list.
- Only a build's own retest raises its allowance, and never past the worker's maximum.
- A console gets a build only if it has passed a check, and since then has passed every run and
  hasn't been withdrawn.
- A console does one job at a time, and only once that job's start is in the journal.
- A console isn't cycled straight after a program that passed, or a build that said `FAIL`. Nor is
  it after a good boot, unless it still needs its check and is made to start over. After a check
  that it doesn't pass, its next job is a power cycle.
- The worker never starts with a known good program that's empty or over 64 MiB.

It's only tested that a withdrawn console rests, that it comes back if a power cycle would cure it,
and that a build takes consoles out of service no more often than its allowance. The same goes for
the worker's use of memory, its handling of stray files, and a restart's ending of interrupted jobs
and removal of unlisted consoles.

## For the next programmer
A change has to pass `stet prove --thorough`, and then `stet test --thorough --scripts`.

| To see | Read these in src/ |
|-|-|
| The commands, and the worker's tasks | main, worker |
| What the worker knows, and how it's saved | rack, older_journals, ledger |
| The decisions, and their wording | schedule, verdicts, reports |
| The data folder, and how files are taken from it | folder, inbox, requests, intake |
| The talk with a console | link |
| The terms of the proofs | history, rack_claims, schedule_proofs, allowance, shelf |
| The tests' helpers, and their slow model | club.tests, stories.tests, model.tests |

Keep history.stet, the other spec functions and model.tests separate from the code that they check,
and from each other, so that one slip can't change both sides.
