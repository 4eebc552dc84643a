import error
import fake_net

with fake_net

const limits = TimeLimits { answer: 5s, silence: 10s, run: 1m }

// Does the job on a link to this controller, and returns how it ended.
fn over_link(
  time_limits: TimeLimits,
  job: fn(edit Link) -> Outcome,
  controller: fn(net.Conn) fails error.Error,
) -> Outcome {
  listener = net.listen("127.0.0.1", 7001)
  address = settings.parse_peer("127.0.0.1:7001") else panic("that's an address")
  (outcome, _) = tasks.all(
    () => {
      var link = open(Slot { name: "a1", revision: "A", address }, time_limits) catch e {
        return Outcome.lost("not opened: {e.reason}")
      }

      job(edit link)
    },
    () => {
      :ok(worker) = listener.next_client() else panic("the worker connects")
      controller(worker)
    },
  )
  outcome
}

// What a scripted controller does next.
type Cue = say(Text) | hear(Text) | pause(Duration) | hang_up

fn play(cues: [Cue], job: fn(edit Link) -> Outcome) -> Outcome {
  over_link(limits, job, worker => follow(worker, cues))
}

fn follow(worker: net.Conn, cues: [Cue]) {
  var lines = streams.LineReader.new(100)
  for cue in cues {
    match cue {
      :say(line) => worker.add("{line}\n")
      :hear(line) => expect worker.next_line(edit lines) and lines.line() == line.bytes
      :pause(time) => _ = tasks.sleep(time)
      :hang_up => return
    }
  }

  expect not worker.next_line(edit lines)
}

const loading: List<Cue> = [:say("CONSOLE a1 A"), :hear("LOAD 5"), :hear("game")]

// Plays the cues once the program has started.
fn run_with(cues: List<Cue>) -> Outcome {
  start: List<Cue> = [:say("LOADED d6fae2a9"), :hear("RUN"), :say("RUNNING")]
  play(loading + start + cues, (edit link) => link.run("game\n"))
}

test "a program says how it ended" {
  expect run_with([:say("PROGRESS 1"), :pause(9s), :say("PROGRESS 2"), :pause(9s), :say("PASS")])
    == :passed
  expect run_with([:say("FAIL level 2 is upside down")]) == :failed("level 2 is upside down")
  expect run_with([:say("FAIL")]) == :failed("no reason was given")
}

test "a program has hung if its progress stops rising" {
  expect run_with([:hear("PING"), :say("PONG")]) == :hung("no progress at all")
  expect run_with([
    :say("PROGRESS 3"),
    :pause(6s),
    :say("PROGRESS 3"),
    :pause(6s),
    :say("PROGRESS 2"),
    :hear("PING"),
    :say("PONG"),
  ]) == :hung("no progress after 3")
}

test "a program that makes progress forever has hung too" {
  var cues = List<Cue>()
  for count in 0..7 { cues.append([:say("PROGRESS {count}"), :pause(9s)]) }
  expect run_with(cues + [:hear("PING"), :say("PONG")]) == :hung("still running after 60s")
}

test "news that was held up on the link isn't a hang" {
  expect run_with([:hear("PING"), :say("PASS")]) == :passed
  expect run_with([:hear("PING"), :say("PROGRESS 1"), :say("PONG"), :pause(9s), :say("PASS")])
    == :passed
}

test "a link that's silent, closed or garbled loses the run" {
  expect run_with([:hear("PING")]) == :lost("the controller stopped answering")
  expect run_with([:say("PROGRESS 1"), :hang_up]) == :lost("the controller closed the connection")
  garbage = each("PAS", "PASS it on", "PROGRESS", "PROGRESS -1", "PONG", "")
  expect run_with([:say(garbage)]) == :lost("the controller sent \"{garbage}\" during the run")
  expect run_with([:say("FAIL {"x".repeat(2000)}"), :hang_up]) is :lost(_)
}

test "a program that was damaged in loading isn't started" {
  expect play(loading + [:say("LOADED 00000000")], (edit link) => link.run("game\n"))
    == :lost(`expected "LOADED d6fae2a9", but got "LOADED 00000000"`)
}

test "a power cycle counts only if the console comes back" {
  cycling: List<Cue> = [:say("CONSOLE a1 A"), :hear("CYCLE")]
  expect play(cycling + [:say("READY")], (edit link) => link.cycle_power()) == :passed
  expect play(cycling, (edit link) => link.cycle_power())
    == :lost(`expected "READY", but got no answer`)
}

test "the wrong console is sent nothing" {
  greeting = each("CONSOLE a2 A", "CONSOLE a1 B")
  expect play([:say(greeting)], (edit link) => link.cycle_power())
    == :lost("not opened: expected \"CONSOLE a1 A\", but got \"{greeting}\"")
}

test "a program that only repeats its count is pinged as soon as a silent one" {
  repeating: List<Cue> = [:say("PROGRESS 3"), :pause(6s), :say("PROGRESS 3"), :pause(6s)]

  // This PONG would be out of turn unless the PING had already been sent.
  expect run_with(repeating + [:say("PONG"), :hear("PING")]) == :hung("no progress after 3")
}

test "a PONG has the controller's time limit, and not the program's" {
  expect run_with([:hear("PING"), :pause(4s), :say("PONG")]) == :hung("no progress at all")
  expect run_with([:hear("PING"), :pause(6s), :hang_up])
    == :lost("the controller stopped answering")
}

test "a PONG that's slow to come doesn't put the program over its time limit" {
  var cues = List<Cue>()
  for count in 0..7 { cues.append([:pause(7s), :say("PROGRESS {count}")]) }

  // The first PING goes at 59 seconds, so its PONG says nothing of the 60th.
  cues.append([:hear("PING"), :say("PROGRESS 7"), :pause(2s), :say("PONG")])
  expect run_with(cues + [:hear("PING"), :say("PASS")]) == :passed
}

test "a line may have 1,024 bytes with its line feed, and no more" {
  reason = "x".repeat(1024 - "FAIL \n".size)
  expect run_with([:say("FAIL {reason}")]) == :failed(reason)
  expect run_with([:say("FAIL {reason}x"), :hang_up]) is :lost(_)
}

test "a controller that stops reading can't hold up a load past its limit" {
  outcome = play([:say("CONSOLE a1 A"), :pause(1m), :hang_up], (edit link) => {
    began = Clock.monotonic()
    ending = link.run(List.filled(20_000_000, u8(0)))
    expect Clock.monotonic() - began == limits.answer
    ending
  })

  expect outcome is :lost(_)
}

// How a controller takes a program: it stops for a while, and then reads this many more bytes.
data Gulp { pause: Duration, bytes: Int }

// Loads a program that passes, on a controller that reads in these gulps, and then reads the rest.
fn load_in_gulps(answer_limit: Duration, size: Size, gulps: [Gulp]) -> Outcome {
  image = List.filled(size, u8(0))
  outcome = over_link(
    TimeLimits { ..limits, answer: answer_limit },
    (edit link) => link.run(image),
    // The worker hangs up on a load that's late.
    worker => take_load(worker, image, gulps) catch error.Error(_) {},
  )
  expect not outcome.text().contains("not opened")
  outcome
}

fn take_load(worker: net.Conn, image: [u8], gulps: [Gulp]) {
  worker.add("CONSOLE a1 A\n")
  expected = concat(["LOAD {image.size}\n", image])
  var received = List<u8>(), wanted = 0
  for gulp in copy gulps + [Gulp { pause: 0s, bytes: expected.size }] {
    _ = tasks.sleep(gulp.pause)
    wanted = min(wanted + gulp.bytes, expected.size)
    while received.size < wanted { received.append(worker.next() else return) }
  }

  expect received == expected
  worker.add("LOADED {crc.crc32(0, image).hex(8)}\n")
  var lines = streams.LineReader.new(100)
  if not worker.next_line(edit lines) { return }
  expect lines.line() == "RUN".bytes
  worker.add("RUNNING\nPASS\n")
}

test "a controller may wait 35 seconds before it reads a large program" {
  expect load_in_gulps(10m, 8 << 20, [Gulp { pause: 35s, bytes: 0 }]) == :passed
}

type Share = Int where 1 <= it <= 10
type GulpSize = Int where 0 <= it <= 70_000
type Pauses = List<(Share, GulpSize)> where 1 <= it.size <= 4

test "a load may take its whole limit, however the controller pauses, and no longer" (
  pauses: Pauses,
) {
  limit = each(5s, 1m, 10m, 24h)
  size = each(1, 600_000)
  is_late = each(false, true)
  time = if is_late { limit + 1s } else { limit - 1s }
  shares = pauses.sum(((share, _)) => share)
  gulps = pauses.map(((share, bytes)) => Gulp { pause: time * share / shares, bytes })
  outcome = load_in_gulps(limit, size, gulps)
  expect if is_late { outcome is :lost(_) } else { outcome is :passed }
}

test "a flood of lines neither outlasts a deadline nor holds up other tasks" {
  _ = play([:say("CONSOLE a1 A{"\nPROGRESS 1".repeat(50)}")], (edit link) => {
    expect link.next_line(Clock.monotonic()) is none

    deadline = Clock.monotonic() + 1s
    (has_let_others_run, _) = tasks.race(
      () => {
        for _ in 0..40 {
          _ = link.next_line(deadline) catch _ { none }
        }

        tasks.is_canceled()
      },
      () => {},
    )
    expect has_let_others_run
    :passed
  })
}
