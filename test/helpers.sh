# Helpers for the scripts here, which run the built worker, $PROGRAM, against pretend consoles, with
# real sockets and signals. Each script starts in an empty folder of its own.
set -eu

echo "known good" > good.rom
quick="--silence 2s --rest 1s"

started=""
trap 'kill -KILL $started 2> /dev/null || true' EXIT

# start_console NAME REVISION ADDRESS [OPTION...]: leaves its process id in $console.
start_console() {
  name=$1 revision=$2 address=$3
  shift 3
  "$BIN/bench" "$name" "$revision" --listen "$address" "$@" 2>> bench.log &
  console=$!
  started="$started $console"
}

# add_console NAME REVISION ADDRESS: starts a console, and adds it to the entries in $listed.
listed=""
add_console() {
  start_console "$@"
  listed="$listed${listed:+,}{\"name\": \"$1\", \"revision\": \"$2\", \"address\": \"$3\"}"
}

# Adds a1 and a2 of revision A, and b1 of B. a2 is last, so $console is its process id.
add_three_consoles() {
  add_console a1 A "127.0.0.1:$PORT"
  add_console b1 B "127.0.0.1:$((PORT + 2))"
  add_console a2 A "127.0.0.1:$((PORT + 1))"
}

# write_largest_build FILE
write_largest_build() { head -c 67108864 /dev/urandom > "$1"; }

# start_worker [OPTION...]: works the listed consoles, and leaves its process id in $worker.
start_worker() {
  echo "[$listed]" > consoles.json
  "$PROGRAM" work --consoles consoles.json --known-good good.rom "$@" 2>> log &
  worker=$!
  started="$started $worker"
}

# Fails unless the worker exits with 0.
stop_worker() {
  kill -TERM $worker
  wait $worker
}

kill_worker() {
  kill -KILL $worker
  wait $worker || true
}

# wait_for PATTERN [COUNT]: waits up to a minute for one line of the status to match, or COUNT.
wait_for() {
  for _ in $(seq 300); do
    if [ "$("$PROGRAM" status 2> /dev/null | grep -Ec "$1")" = "${2:-1}" ]; then return; fi
    sleep 0.2
  done
  echo "the status never matched: $1"
  "$PROGRAM" status
  cat log
  exit 1
}
