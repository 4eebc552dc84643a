# Old console test rack
`rack` runs club members' game builds on a rack of unreliable consoles, all at once, and works out
whether each failure belongs to the build or the machine. It listens for progress, cycles the power
after a hang, crosschecks the failure on another console, and runs a known good program on the
suspect. A console that doesn't pass that is withdrawn until it does, and its failures are reopened.

Each author gets a report with a verdict for each board revision:

| Verdict | Meaning |
|-|-|
| passed | It passed on a console, and any failure was put down to a console that was withdrawn. |
| blamed | It failed on two consoles, and both then passed the known good program. |
| inconclusive | Neither, so far. The report says why. |

## Try it
`bench` is a pretend console, whose programs are text files. PROTOCOL.md says how to attach real ones.

    stet build src/main.stet -o tmp/rack
    stet build src/bench/main.stet -o tmp/bench
    cd tmp

    ./bench a1 A --listen 127.0.0.1:7001 &
    ./bench a2 A --listen 127.0.0.1:7002 &
    ./bench b1 B --listen 127.0.0.1:7003 &
    ./bench b2 B --listen 127.0.0.1:7004 --flaky 100 &
    echo '[{"name": "a1", "revision": "A", "address": "127.0.0.1:7001"},
           {"name": "a2", "revision": "A", "address": "127.0.0.1:7002"},
           {"name": "b1", "revision": "B", "address": "127.0.0.1:7003"},
           {"name": "b2", "revision": "B", "address": "127.0.0.1:7004"}]' > consoles.json
    echo 'known good' > good.rom
    ./rack work --consoles consoles.json --known-good good.rom --silence 1s &

    echo 'hang on A' > comet.rom
    ./rack submit ann comet comet.rom
    sleep 12
    ./rack status
    cat data/reports/ann/comet.*.txt
    kill $(jobs -p)

`rack work --help` lists the allowance of power cycles and the time limits. Everything is kept in
./data, or the folder that `--data` names. Ctrl-C lets the running jobs end, and a second one doesn't
wait. To add or remove a console, edit the list and restart the worker.

## What's proved
These hold for every sequence of events that the worker can record:
- A build is blamed on a revision exactly when it failed on two different consoles of that revision,
  each then passed the known good program, and neither has been withdrawn since that failure.
- It passes exactly when it passed on that revision, and every console there that it failed on has
  since been withdrawn.
- A build's runs that have left a console in need of a power cycle, together with those still
  running, never outnumber its allowance, which never changes.
- A build starts on a console only if that has passed the known good program, and has passed every
  build and not been withdrawn since.

It's also proved that the worker starts a program only after the ledger has accepted that job, and
removes a build from the inbox only after storing it and giving it to the ledger.

## What's only tested
- That the events are true: telling a hang from a broken link, and cycling the power just once for
  each run that needs it. The simulated consoles count their own power cycles.
- That the journal and the builds survive kills, power cuts and a failing disk.
- Which job comes next, that the work ends, and that the reports and the status show the verdicts.

Each event is checked at run time, before it's recorded and again when the journal is read.
