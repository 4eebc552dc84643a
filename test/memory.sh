#!/bin/sh
# Measures the peak memory of the worker, beside 24 consoles of one revision.
. "$(dirname "$0")/helpers.sh"

if [ ! -r /proc/self/status ]; then
  echo "there's no /proc to read a peak from" > "$SKIP_FILE"
  exit 0
fi

# expect_peak_under MIB
expect_peak_under() {
  peak=$(awk '/^VmHWM/ { print int($2 / 1024) }' "/proc/$worker/status")
  if [ "$peak" -ge "$1" ]; then
    echo "the worker peaked at $peak MiB, and should have stayed under $1"
    exit 1
  fi
}

for number in $(seq 24); do add_console "a$number" A "127.0.0.$number:$PORT"; done
write_largest_build large.rom

start_worker
wait_for 'in service' 24

# One console at a time loads the largest build.
"$PROGRAM" submit --passes 3 ann large large.rom
wait_for '^ann\.large\..* 0 of 10 +passed \(3/3\)'
expect_peak_under 100

# A failure gets every other console checked at once, and they share the known good program.
stop_worker
head -c 8388608 /dev/urandom > good.rom
echo "fail on A" > wrong.rom

# A large stray file in the inbox adds nothing to that.
truncate -s 700M data/inbox/comet.final.iso
start_worker
"$PROGRAM" submit ann wrong wrong.rom
wait_for '^ann\.wrong\..* 0 of 10 +blamed'
grep -q 'comet.final.iso is ignored' log
expect_peak_under 40
rm data/inbox/comet.final.iso
