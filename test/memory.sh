#!/bin/sh
# Measures the peak memory of the built worker, $PROGRAM, beside 24 pretend consoles of one
# revision. It runs in an empty folder.
set -eu

if [ ! -r /proc/self/status ]; then
  echo "there's no /proc to read a peak from" > "$SKIP_FILE"
  exit 0
fi

started=""
trap 'kill -KILL $started 2> /dev/null || true' EXIT

start_worker() {
  "$PROGRAM" work --consoles consoles.json --known-good good.rom 2>> log &
  worker=$!
  started="$started $worker"
}

# wait_for COUNT PATTERN: waits up to a minute for that many lines of the status to match.
wait_for() {
  for _ in $(seq 300); do
    if [ "$("$PROGRAM" status 2> /dev/null | grep -Ec "$2")" = "$1" ]; then return; fi
    sleep 0.2
  done
  echo "the status never matched: $2"
  "$PROGRAM" status
  cat log
  exit 1
}

# expect_peak_under MIB
expect_peak_under() {
  peak=$(awk '/^VmHWM/ { print int($2 / 1024) }' "/proc/$worker/status")
  if [ "$peak" -ge "$1" ]; then
    echo "the worker peaked at $peak MiB, and should have stayed under $1"
    exit 1
  fi
}

list=""
for number in $(seq 24); do
  address="127.0.0.$number:$PORT"
  "$BIN/bench" "a$number" A --listen "$address" 2>> bench.log &
  started="$started $!"
  list="$list${list:+,}{\"name\": \"a$number\", \"revision\": \"A\", \"address\": \"$address\"}"
done
echo "[$list]" > consoles.json
echo "known good" > good.rom
head -c 67108864 /dev/urandom > large.rom

start_worker
wait_for 24 'in service'

# One console at a time loads the largest build.
"$PROGRAM" submit --passes 3 ann large large.rom
wait_for 1 '^ann\.large\..* 0 of 10 +passed \(3/3\)'
expect_peak_under 100

# A failure gets every other console checked at once, and they share the known good program.
kill -TERM $worker
wait $worker
head -c 8388608 /dev/urandom > good.rom
echo "fail on A" > wrong.rom

# A large stray file in the inbox adds nothing to that.
truncate -s 700M data/inbox/comet.final.iso
start_worker
"$PROGRAM" submit ann wrong wrong.rom
wait_for 1 '^ann\.wrong\..* 0 of 10 +blamed'
grep -q 'comet.final.iso is ignored' log
expect_peak_under 40
rm data/inbox/comet.final.iso
