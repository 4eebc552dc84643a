// A connection to one slot's controller. PROTOCOL.md describes the messages.
import crc
import net
import settings
import streams
import tasks
import ./names { Name }
import ./rack { Outcome }

const max_line_bytes = 1024

pub data Slot { name: Name, revision: Name, address: settings.Peer }

pub data TimeLimits {
  answer: Duration,   // for the controller to answer a command
  silence: Duration,  // for a program to make progress
  run: Duration,      // for a program to end
}

pub type Link { connection: net.Conn, lines: streams.LineReader, limits: TimeLimits }

pub data Trouble { reason: Text }

// Fails unless the console that answers is the one that the slot names. Otherwise one machine that
// was listed twice could blame a build by itself.
pub fn open(slot: Slot, limits: TimeLimits) -> Link {
  claim if succeeds { was_told("CONSOLE {slot.name} {slot.revision}") }

  connection = net.connect(slot.address.host, slot.address.port) catch e {
    fail Trouble { reason: "{e}" }
  }

  var link = Link { connection, lines: streams.LineReader.new_fail_fast(max_line_bytes), limits }
  link.await_answer("CONSOLE {slot.name} {slot.revision}")
  link
}

// The last wait for a line brought this one.
spec fn was_told(expected: Str) -> Bool {
  last Link.next_line returned some(line) and line == expected
}

pub fn Link.cycle_power(edit self) -> Outcome {
  claim (result is :passed) == was_told("READY")
  claim result is :passed | :lost(_)
  claim Link.send.calls.size <= 1

  @ask("CYCLE\n", "READY") catch e { return :lost(e.reason) }
  :passed
}

pub fn Link.run(edit self, image: [u8]) -> Outcome {
  // A run counts for or against a program only on the controller's word, so a link that breaks or
  // goes quiet can't blame a build.
  claim if result is :passed { was_told("PASS") }
  claim if result is :hung(_) { was_told("PONG") }
  claim if result is :failed(_) {
    last Link.next_line returned some(line) and line.starts_with("FAIL")
  }

  claim result is not :interrupted

  {
    loaded = "LOADED {crc.crc32(0, image).hex(8)}"
    @send("LOAD {image.size}\n", image)
    @await_answer(loaded)
    @ask("RUN\n", "RUNNING")
    @watch()
  } catch e {
    :lost(e.reason)
  }
}

// Follows a program that has just started, until it ends or hangs.
fn Link.watch(edit self) -> Outcome {
  must_end_by = Clock.monotonic() + @limits.run
  var must_progress_by = Clock.monotonic() + @limits.silence
  var progress: u64? = none, pinged_at: MonotonicTime? = none
  loop {
    deadline = if pinged_at is some(at) {
      at + @limits.answer
    } else {
      min(must_progress_by, must_end_by)
    }

    line = @next_line(deadline) else {
      if pinged_at is not none { fail Trouble { reason: "the controller stopped answering" } }
      pinged_at = Clock.monotonic()
      @send("PING\n")
      continue
    }

    match line.cut(' ') {
      ("PASS", none) => return :passed
      ("FAIL", reason) => return :failed(reason else "no reason was given")
      ("PROGRESS", some(digits)) if digits.to_u64() is some(count) => {
        if progress is some(best) and count <= best { continue }
        progress = count
        must_progress_by = Clock.monotonic() + @limits.silence
      }
      ("PONG", none) if pinged_at is some(at) => {
        if at >= must_end_by { return :hung("still running after {@limits.run}") }
        if at >= must_progress_by { return :hung(describe_silence(progress)) }
        pinged_at = none  // The progress was only held up on its way here.
      }
      else => fail Trouble { reason: "the controller sent \"{line}\" during the run" }
    }
  }
}

fn describe_silence(progress: u64?) -> Text {
  if progress is some(count) { "no progress after {count}" } else { "no progress at all" }
}

fn Link.ask(edit self, command: [u8], expected: Str) {
  @send(command)
  @await_answer(expected)
}

fn Link.await_answer(edit self, expected: Str) {
  answer = @next_line(Clock.monotonic() + @limits.answer)
    else fail Trouble { reason: "expected \"{expected}\", but got no answer" }

  if answer != expected {
    fail Trouble { reason: "expected \"{expected}\", but got \"{answer}\"" }
  }
}

// The program isn't joined to its command, as that would copy it for every console that's checked.
fn Link.send(self, command: [u8], program: [u8] = []) {
  // Without an idle timeout, a write gives up on a peer that pauses for 30 seconds.
  tasks.limit_waits(@limits.answer, () => {
    tasks.idle_write_timeout(@limits.answer, () => {
      @connection.add(command)
      if not program.is_empty() { @connection.add(program) }
    })
  }) catch e {
    fail Trouble { reason: "{e}" }
  }
}

// Returns none at the deadline, even if more lines are waiting. So a program that floods the link
// can't outlast its limits, and nor can it hold up the other consoles.
fn Link.next_line(edit self, deadline: MonotonicTime) -> Text? {
  _ = tasks.yield_now()
  time_left = deadline - Clock.monotonic()
  if time_left <= 0s { return none }
  has_line = tasks.limit_waits(time_left, () => @connection.next_line(edit @lines)) catch e {
    if e.cause is :timed_out { return none }
    fail Trouble { reason: "{e}" }
  }

  if not has_line {
    fail Trouble { reason: "the controller closed the connection" }
  }

  @lines.line().utf8_lossy()
}
