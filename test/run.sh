#!/bin/sh
# Runs the built worker, $PROGRAM, against pretend consoles, with real sockets and signals. It runs
# in an empty folder.
. "$(dirname "$0")/helpers.sh"

quick="--silence 2s --rest 1s"
echo "known good" > good.rom
echo "hang on A" > stuck.rom
head -c 67108864 /dev/urandom > large.rom

# A far larger file is refused without being read, and so is one that never ends.
truncate -s 1T huge.rom
for file in huge.rom /dev/zero; do
  code=0
  "$PROGRAM" submit bo huge $file 2> refusal || code=$?
  [ $code = 1 ]
  grep -q 'too large.*67,108,864' refusal
  [ ! -e data ]
done
rm huge.rom

add_console a1 A "127.0.0.1:$PORT"
add_console b1 B "127.0.0.1:$((PORT + 2))"
add_console a2 A "127.0.0.1:$((PORT + 1))"
start_worker $quick
"$PROGRAM" submit ann stuck stuck.rom
"$PROGRAM" submit bo large large.rom
wait_for '^ann\.stuck\..* 2 of 10 +blamed +passed'
wait_for '^bo\.large\..* 0 of 10 +passed +passed'

# A build that an older `rack submit` accepted is run, though it's over the limit.
echo >> large.rom
mv large.rom "data/inbox/bo.older.$(sha256sum large.rom | cut -c 1-12)"
wait_for '^bo\.older\..* 0 of 10 +passed +passed'

# The verdicts outlast a kill.
kill -KILL $worker
wait $worker || true

# With no worker, the largest builds are retested, one in the journal and one in the inbox.
"$PROGRAM" submit --passes 100 cy long good.rom
"$PROGRAM" retest "$(basename data/builds/bo.large.*)" --passes 2 --allowance 50
head -c 67108864 /dev/urandom > large.rom
"$PROGRAM" submit --passes 2 cy large large.rom
"$PROGRAM" retest "$(basename data/inbox/cy.large.* .2)" --allowance 12
start_worker $quick
wait_for '^bo\.large\..* 0 of 30 +passed \(2/2\) +passed \(2/2\)'
wait_for '^cy\.large\..* 0 of 12 +passed \(2/2\) +passed \(2/2\)'
wait_for '^cy\.long\..* 0 of 10 +passed \(100/100\) +passed \(100/100\)'
grep -q 'counts as the maximum of 30' log

# a2 dies, and the next build to reach it gives it away.
kill $console
wait $console || true
start_console a2 A "127.0.0.1:$((PORT + 1))" --flaky 100
echo "fail on A" > wrong.rom
"$PROGRAM" submit ann wrong wrong.rom
wait_for '^a2 +A +withdrawn'
wait_for '^ann\.stuck\..* inconclusive +passed'

# It's mended, and settles both builds.
kill $console
wait $console || true
start_console a2 A "127.0.0.1:$((PORT + 1))"
wait_for '^ann\.stuck\..* 3 of 10 +blamed +passed'
wait_for '^ann\.wrong\..* blamed +passed'

stop_worker
grep -q '^Revision A: blamed' data/reports/ann/stuck.*.txt
grep -q 'a2 was later withdrawn' data/reports/ann/stuck.*.txt

# A stored build, its report and a file in the inbox are each too large for the worker's memory,
# though they take no room on the disk. A console of a new revision still gets to the other builds.
truncate -s 1T data/builds/ann.stuck.* data/reports/ann/stuck.* data/inbox/bo.huge.0123456789ab
listed=""
add_console c1 C "127.0.0.1:$((PORT + 3))"

# It isn't given two of the largest builds, which are shelved, one of them from the inbox.
large=$(basename data/builds/bo.large.*)
"$PROGRAM" shelve "$large"
"$PROGRAM" submit di large large.rom
"$PROGRAM" shelve "$(basename data/inbox/di.large.*)"
start_worker $quick
wait_for '^ann\.wrong\..* passed +passed'
wait_for '^bo\.large\..* 0 of 30, shelved .* inconclusive \(0/2\)$'
wait_for '^di\.large\..* 0 of 10, shelved .* inconclusive$'

# The last of several quick requests has the last word.
for _ in $(seq 10); do
  "$PROGRAM" shelve "$large"
  "$PROGRAM" retest "$large" --passes 1
done
wait_for '^bo\.large\..* 0 of 30 .* passed \(2/2\)$'
stop_worker
grep -q '^Revision C: passed' data/reports/ann/wrong.*.txt
grep -q '^Revision C: inconclusive. It was shelved.$' data/reports/di/large.*.txt
rm data/builds/ann.stuck.* data/inbox/bo.huge.*
