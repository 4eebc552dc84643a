#!/bin/sh
# Files in the data folder that are too large for the worker's memory hold up no other build.
. "$(dirname "$0")/helpers.sh"

echo "hang on A" > stuck.rom
echo "fail on A" > wrong.rom
add_three_consoles
start_worker $quick
"$PROGRAM" submit ann stuck stuck.rom
wait_for '^ann\.stuck\..* blamed +passed'
"$PROGRAM" submit ann wrong wrong.rom
wait_for '^ann\.wrong\..* blamed +passed'
stop_worker

# These are a stored build, its report and a file in the inbox. They take no room on the disk.
truncate -s 1T data/builds/ann.stuck.* data/reports/ann/stuck.* data/inbox/bo.huge.0123456789ab

# A console of a new revision still gets to the other build.
listed=""
add_console c1 C "127.0.0.1:$((PORT + 3))"
start_worker $quick
wait_for '^ann\.wrong\..* passed +passed'
stop_worker
grep -q '^Revision C: passed' data/reports/ann/wrong.*.txt
rm data/builds/ann.stuck.* data/inbox/bo.huge.*
