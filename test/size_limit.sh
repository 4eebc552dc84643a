#!/bin/sh
# The largest build is run, and a larger one is refused unless it was accepted before the limit.
. "$(dirname "$0")/helpers.sh"

# A far larger file is refused without being read, and so is one that never ends.
truncate -s 1T huge.rom
for file in huge.rom /dev/zero; do
  code=0
  "$PROGRAM" submit bo huge $file 2> refusal || code=$?
  [ $code = 1 ]
  grep -q 'too large.*67,108,864' refusal
  [ ! -e data ]
done
rm huge.rom

# The largest build passes, beside one that hangs.
echo "hang on A" > stuck.rom
write_largest_build large.rom
add_three_consoles
start_worker $quick
"$PROGRAM" submit ann stuck stuck.rom
"$PROGRAM" submit bo large large.rom
wait_for '^ann\.stuck\..* 2 of 10 +blamed +passed'
wait_for '^bo\.large\..* 0 of 10 +passed +passed'

# A build that an older `rack submit` accepted is run, though it's over the limit.
echo >> large.rom
mv large.rom "data/inbox/bo.older.$(sha256sum large.rom | cut -c 1-12)"
wait_for '^bo\.older\..* 0 of 10 +passed +passed'
stop_worker
