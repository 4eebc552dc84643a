#!/bin/sh
# A shelved build isn't run, even on a new revision, until it's retested.
. "$(dirname "$0")/helpers.sh"

write_largest_build large.rom
add_console a1 A "127.0.0.1:$PORT"
start_worker $quick --allowance 30
"$PROGRAM" submit --passes 2 bo large large.rom
wait_for '^bo\.large\..* 0 of 30 +passed \(2/2\)'
stop_worker

# Two of the largest builds are shelved, one of them from the inbox. A third build comes after them.
large=$(basename data/builds/bo.large.*)
"$PROGRAM" shelve "$large"
"$PROGRAM" submit di large large.rom
"$PROGRAM" shelve "$(basename data/inbox/di.large.*)"
"$PROGRAM" submit ann fine good.rom

# A console of a new revision is given only the third.
listed=""
add_console c1 C "127.0.0.1:$((PORT + 1))"
start_worker $quick
wait_for '^ann\.fine\..* passed$'
wait_for '^bo\.large\..* 0 of 30, shelved .* inconclusive \(0/2\)$'
wait_for '^di\.large\..* 0 of 10, shelved .* inconclusive$'

# The last of several quick requests has the last word.
for _ in $(seq 10); do
  "$PROGRAM" shelve "$large"
  "$PROGRAM" retest "$large" --passes 1
done
wait_for '^bo\.large\..* 0 of 30 .* passed \(2/2\)$'
stop_worker
grep -q '^Revision C: inconclusive. It was shelved.$' data/reports/di/large.*.txt
