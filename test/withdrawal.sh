#!/bin/sh
# A console that dies is withdrawn, and the blame that rested on it is reopened until it returns.
. "$(dirname "$0")/helpers.sh"

# replace_a2 [OPTION...]
replace_a2() {
  kill $console
  wait $console || true
  start_console a2 A "127.0.0.1:$((PORT + 1))" "$@"
}

echo "hang on A" > stuck.rom
echo "fail on A" > wrong.rom
add_three_consoles
start_worker $quick
"$PROGRAM" submit ann stuck stuck.rom
wait_for '^ann\.stuck\..* 2 of 10 +blamed +passed'

# The failures and the spent cycles outlast a kill.
kill_worker
start_worker $quick

# a2 dies, and the next build to reach it gives it away.
replace_a2 --flaky 100
"$PROGRAM" submit ann wrong wrong.rom
wait_for '^a2 +A +withdrawn'
wait_for '^ann\.stuck\..* inconclusive +passed'

# It's mended, and settles both builds.
replace_a2
wait_for '^ann\.stuck\..* 3 of 10 +blamed +passed'
wait_for '^ann\.wrong\..* blamed +passed'

stop_worker
grep -q '^Revision A: blamed' data/reports/ann/stuck.*.txt
grep -q 'a2 was later withdrawn' data/reports/ann/stuck.*.txt
