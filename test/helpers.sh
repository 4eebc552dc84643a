# Helpers for the scripts here, which run the built worker, $PROGRAM, against pretend consoles, with
# real sockets and signals. Each script starts in an empty folder of its own.
set -eu

started=""
trap 'kill -KILL $started 2> /dev/null || true' EXIT

# start_console NAME REVISION ADDRESS [OPTION...]: leaves its process id in $console.
start_console() {
  name=$1 revision=$2 address=$3
  shift 3
  "$BIN/bench" "$name" "$revision" --listen "$address" "$@" 2>> bench.log &
  console=$!
  started="$started $console"
}

# add_console NAME REVISION ADDRESS: starts a console, and adds it to the entries in $listed.
listed=""
add_console() {
  start_console "$@"
  listed="$listed${listed:+,}{\"name\": \"$1\", \"revision\": \"$2\", \"address\": \"$3\"}"
}

# start_worker [OPTION...]: works the listed consoles, and leaves its process id in $worker.
start_worker() {
  echo "[$listed]" > consoles.json
  "$PROGRAM" work --consoles consoles.json --known-good good.rom "$@" 2>> log &
  worker=$!
  started="$started $worker"
}

# Fails unless the worker exits with 0.
stop_worker() {
  kill -TERM $worker
  wait $worker
}

# wait_for PATTERN [COUNT]: waits up to a minute for just COUNT lines of the status to match, or one.
wait_for() {
  for _ in $(seq 300); do
    if [ "$("$PROGRAM" status 2> /dev/null | grep -Ec "$1")" = "${2:-1}" ]; then return; fi
    sleep 0.2
  done
  echo "the status never matched: $1"
  "$PROGRAM" status
  cat log
  exit 1
}
