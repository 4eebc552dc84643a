#!/bin/sh
# The next worker takes the retests that were made after a kill, and gives the most passes.
. "$(dirname "$0")/helpers.sh"

write_largest_build large.rom
add_three_consoles
start_worker $quick
"$PROGRAM" submit bo large large.rom
wait_for '^bo\.large\..* 0 of 10 +passed +passed'
kill_worker

# With no worker, the largest builds are retested, one in the journal and one in the inbox.
"$PROGRAM" submit --passes 100 cy long good.rom
"$PROGRAM" retest "$(basename data/builds/bo.large.*)" --passes 2 --allowance 50
write_largest_build large.rom
"$PROGRAM" submit --passes 2 cy large large.rom
"$PROGRAM" retest "$(basename data/inbox/cy.large.* .2)" --allowance 12
start_worker $quick
wait_for '^bo\.large\..* 0 of 30 +passed \(2/2\) +passed \(2/2\)'
wait_for '^cy\.large\..* 0 of 12 +passed \(2/2\) +passed \(2/2\)'
wait_for '^cy\.long\..* 0 of 10 +passed \(100/100\) +passed \(100/100\)'
grep -q 'counts as the maximum of 30' log
stop_worker
