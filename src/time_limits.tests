// Each time limit has to get from the command line to the wait that it's named for. So these run
// the real main against one slow console, a second inside each limit and a second outside it.
import crc
import error
import net
import streams
import tasks
import server/scenarios { wait }
import ./club { start_worker, submit }
import ./main

with scenarios

// A program is a line such as "3 20 5". It reports progress 3 times, 20 seconds apart, and passes.
// It takes 5 seconds to load.
fn program(steps: Int, pace: Duration, load: Duration = 0s) -> Text {
  "{steps} {pace.seconds()} {load.seconds()}\n"
}

// The console doesn't come back from its first `failed_boots` power cycles.
fn serve_slow_console(failed_boots: Int) {
  listener = net.listen("127.0.0.1", 7001) catch e { panic("{e}") }
  var boots_to_fail = failed_boots
  while listener.next_client() is :ok(worker) {
    // The worker hangs up on a job that's late.
    talk(worker, edit boots_to_fail) catch error.Error(_) {}
  }
}

fn talk(worker: net.Conn, edit boots_to_fail: Int) {
  var lines = streams.LineReader.new(100)
  worker.add("CONSOLE a1 A\n")
  if not worker.next_line(edit lines) { return }
  if lines.line() == "CYCLE".bytes {
    boots_to_fail -= 1
    return worker.add(if boots_to_fail >= 0 { "NO PICTURE\n" } else { "READY\n" })
  }

  expect worker.next_line(edit lines)
  image = "{lines.line().utf8_lossy()}\n"
  [steps, pace, load] = image.words().filter_map(word => word.to_int()) else panic("not a program")
  _ = tasks.sleep(Duration.from_seconds(load))
  worker.add("LOADED {crc.crc32(0, image).hex(8)}\n")
  if not worker.next_line(edit lines) { return }

  worker.add("RUNNING\n")
  _ = tasks.race(
    () => answer_pings(worker, edit lines) catch error.Error(_) {},
    () => play(worker, steps, Duration.from_seconds(pace)) catch error.Error(_) {},
  )
}

fn answer_pings(worker: net.Conn, edit lines: streams.LineReader) {
  while worker.next_line(edit lines) { worker.add("PONG\n") }
}

fn play(worker: net.Conn, steps: Int, pace: Duration) {
  for count in 1..=steps {
    if tasks.sleep(pace) is not :woke { return }
    worker.add("PROGRESS {count}\n")
  }

  worker.add("PASS\n")
}

fn with_slow_console(known_good: Str, failed_boots: Int = 0, scene: fn()) {
  scenarios.run(
    main.main,
    autostart: false,
    files: [("consoles.json", club.list_of(["a1"])), ("known-good.rom", known_good)],
    beside: () => serve_slow_console(failed_boots),
    scene,
  )
}

// Expects this ending for the game's first run, and waits no longer than `time` for it.
fn expect_run(options: Str, game: Str, time: Duration, ending: Str) {
  with_slow_console(program(0, 0s), () => {
    build = submit("game", game)
    _ = start_worker(options)
    wait(time)
    wait(5s)
    report = club.report_of(build)
    first_run = report.lines().first_where(line => line.starts_with("  - ")) else "no run"
    expect first_run.starts_with("  - On a1 it {ending}")
  })
}

// No two limits are alike, so none can stand in for another.
table Limits | options: Str | silence: Duration | run: Duration | answer: Duration
    | rest: Duration {
  usual | "" | 30s | 10m | 1m | 10m
  given | "--silence 20s --run-limit 90s --answer-limit 7s --rest 45s" | 20s | 90s | 7s | 45s
}

test "a game that keeps making progress may run until --run-limit" {
  limits = each(Limits.all)
  steps = limits.run.seconds()
  expect_run(limits.options, program(steps - 1, 1s), limits.run, "passed")
}

test "a game that runs past --run-limit has hung" {
  limits = each(Limits.all)
  steps = limits.run.seconds()
  expect_run(limits.options, program(steps + 1, 1s), limits.run, "hung: still running")
}

test "a game may be quiet for --silence, and no longer" {
  limits = each(Limits.all)
  (pace, ending) = each((limits.silence - 1s, "passed"), (limits.silence + 1s, "hung: no progress"))
  expect_run(limits.options, program(2, pace), pace * 2, ending)
}

test "a load may take --answer-limit, and no longer" {
  limits = each(Limits.all)
  (load, ending) = each((limits.answer - 1s, "passed"), (limits.answer + 1s, "was lost: expected"))
  expect_run(limits.options, program(0, 0s, load), load, ending)
}

test "a withdrawn console waits for --rest" {
  limits = each(Limits.all)
  with_slow_console(program(1, limits.silence + 1s), () => {
    worker = start_worker(limits.options)
    wait(limits.silence * 2 - 1s)
    wait(limits.rest)
    expect worker.stderr().count("known good program hung") == 1
    wait(3s)
    expect worker.stderr().count("known good program hung") == 2
  })
}

test "a console that doesn't boot gets a whole new chance after each --rest" {
  with_slow_console(program(0, 0s), failed_boots: 2, () => {
    worker = start_worker("--rest 45s")
    wait(44s)
    expect worker.stderr().count("power cycle was lost") == 1
    wait(45s)
    expect worker.stderr().count("power cycle was lost") == 2
    wait(2s)
    expect worker.stderr().contains("known good program passed")
  })
}

test "a limit of zero is refused" {
  option = each("--silence 0s", "--run-limit 0s", "--answer-limit 0s", "--rest 0s", "--allowance 0")
  with_slow_console("", () => {
    refusal = scenarios.run_command("{club.work} {option}")
    expect refusal.exit_code == 2 and refusal.stdout == ""
    expect refusal.stderr.contains(option.cut(' ').0)
  })
}
