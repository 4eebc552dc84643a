// How the worker keeps its consoles busy, withdraws and restores them, and stops.
import tasks
import unix
import server/scenarios { CommandResult, kill, read_file, run_command, wait }
import ./names { Name }
import ./bench/controller { Boards }
import ./club {
  TestBoards, count_runs, known_good, list_consoles, runs_on, start_worker, status_of, stored_path,
  submit, verdicts_of, with_club, write_list,
}

with scenarios, Boards = TestBoards {}

test "builds that arrive before and during the work each run once on each revision" {
  with_club(() => {
    early = submit("early", "one")
    _ = start_worker()
    wait(5s)
    _ = submit("late", "two")
    _ = submit("early", "one")
    wait(5s)
    expect count_runs("one") == 2 and count_runs("two") == 2
    expect runs_on("b1") == [known_good, "one", "two"]
    expect read_file("data/inbox/{early.text()}") is none
  })
}

test "authors who submit at once each get a verdict for each revision" {
  with_club(() => {
    Boards.broken.add("a3")
    _ = start_worker("--silence 2s")
    games: List<(Name, Text)> = [
      ("w", "fine"),
      ("x", "hang on A"),
      ("y", "fail on A"),
      ("z", "fail on B"),
    ]
    builds = tasks.map(games, ((title, program)) => submit(title, program))
    wait(20s)
    expect builds.map(verdicts_of) == [
      "A: passed, B: passed",
      "A: blamed, B: passed",
      "A: blamed, B: passed",
      "A: passed, B: inconclusive",
    ]
  })
}

test "a long test doesn't hold up a newcomer" {
  with_club(() => {
    long = submit("long", "long", "--passes 100")
    _ = start_worker()
    wait(3s)
    newcomer = submit("newcomer", "fine")
    wait(3s)
    expect status_of(newcomer) == "0 of 10 passed passed"
    expect verdicts_of(long) == "A: inconclusive, B: inconclusive"
    wait(20s)
    expect status_of(long) == "0 of 10 passed (100/100) passed (100/100)"
    expect count_runs("long") == 200
  })
}

type Few = Int where 1 <= it <= 3
type Games = List<(Few, Bool)> where 1 <= it.size <= 3

test "however many consoles are idle, a build's file is read just once for each load" (
  games: Games,
  allowance: Few,
) {
  with_club(() => {
    _ = start_worker("--allowance {allowance}")
    for at, (passes, is_bad) in games {
      program = if is_bad { "game {at}\nfail on A" } else { "game {at}" }
      build = submit("game", program, "--passes {passes}")
      wait(3s)
      expect club.count_reads(stored_path(build)) == count_runs(program)
    }
  })
}

test "a hang on one console doesn't hold up the others" {
  with_club(() => {
    _ = submit("stuck", "hang on A")
    _ = submit("fine", "fine")
    _ = start_worker()
    wait(10s)
    expect count_runs("hang on A") == 2 and count_runs("fine") == 2
  })
}

test "a good build isn't blamed for consoles that other games have left stuck" {
  with_club(() => {
    list_consoles(["a1", "a2"])
    games = [
      submit("one", "one\nleave the console unfit"),
      submit("two", "two\nleave the console unfit"),
    ]
    _ = start_worker("--silence 1s --rest 3s")
    wait(3s)
    expect Boards.unfit.size == 2
    good = submit("good", "fine")
    wait(15s)
    expect status_of(good) == "1 of 10 inconclusive"
    expect games.all(game => status_of(game) == "0 of 10 passed")
    expect run_command("status").stdout.count("in service") == 2
  })
}

test "a good build isn't blamed for consoles that have locked up while idle" {
  with_club(() => {
    list_consoles(["a1", "a2"])
    Boards.lock_up_after = 2s
    _ = start_worker("--silence 1s --rest 3s")
    wait(5s)
    good = submit("good", "fine")
    wait(15s)
    expect status_of(good) == "1 of 10 inconclusive"
    expect run_command("status").stdout.count("in service") == 2
  })
}

test "a build that hangs everywhere costs its allowance and no more" {
  allowance = each(1, 2, 3, 4)
  with_club(() => {
    _ = submit("stuck", "hang on A\nhang on B")
    _ = start_worker("--silence 2s --allowance {allowance}")
    wait(20s)
    expect Boards.cycles.get("hang on A\nhang on B") == min(allowance, 3)
  })
}

test "a build that fails and leaves its console stuck costs its allowance, and lets others by" {
  with_club(() => {
    list_consoles(["a1"])
    program = "fail on A\nwreck the console"
    wrecker = submit("wrecker", program)
    wait(1s)
    good = submit("good", "fine")
    _ = start_worker("--silence 1s --rest 2s --allowance 3")
    wait(30s)
    expect count_runs(program) == 3 and Boards.cycles.get(known_good) == 3
    expect verdicts_of(good) == "A: passed"
    expect club.report_of(wrecker).contains("Power cycles used: 3 of 3\n")
    expect club.report_of(wrecker).contains("inconclusive. It has used up its power cycles.")
  })
}

test "a build that leaves its consoles saying FAIL costs its allowance, and they come back" {
  with_club(() => {
    list_consoles(["a1", "a2"])
    program = "fail on A\ngarble the console"
    wreck = submit("wreck", program)
    _ = start_worker("--rest 5s --allowance 3")
    wait(3s)
    good = submit("good", "fine")
    wait(30s)
    expect verdicts_of(good) == "A: passed" and verdicts_of(wreck) == "A: inconclusive"
    expect count_runs(program) == 3 and Boards.cycles.get(known_good) == 3
    expect club.report_of(wreck).contains("Power cycles used: 3 of 3\n")
    expect club.report_of(good).contains("Power cycles used: 0 of 3\n")
    expect run_command("status").stdout.count("in service") == 2
  })
}

test "a console that dies is withdrawn, and the blame that rested on it is reopened" {
  with_club(() => {
    list_consoles(["a1", "a2"])
    bad = submit("bad", "fail on A")
    _ = start_worker("--silence 2s --rest 20s")
    wait(5s)
    expect verdicts_of(bad) == "A: blamed"

    // There are two builds, so that each console gets one.
    Boards.broken.add("a1")
    good = [submit("one", "one"), submit("two", "two")]
    wait(15s)
    expect verdicts_of(bad) == "A: inconclusive"
    expect good.all(build => verdicts_of(build) == "A: passed")

    Boards.broken.clear()
    wait(20s)
    expect verdicts_of(bad) == "A: blamed" and count_runs("fail on A") == 3
  })
}

test "each console is checked once, and a broken one after each rest until it passes" {
  with_club(() => {
    Boards.broken.add("a2")
    worker = start_worker("--silence 5s --rest 20s")
    wait(15s)
    expect runs_on("a2").size == 1 and worker.stderr().contains("a2: withdrawn")
    expect Boards.cycles.get(known_good) is none  // That comes after its rest.
    wait(25s)
    expect runs_on("a2").size == 2 and Boards.cycles.get(known_good) == 1
    Boards.broken.clear()
    wait(1m)
    expect runs_on("a2").size == 3 and runs_on("a1") == [known_good]
  })
}

test "a console whose check says FAIL is cycled once, and still rests" {
  with_club(() => {
    list_consoles(["a1"])
    _ = submit("wreck", "fail on A\ngarble the console")
    worker = start_worker("--rest 20s --allowance 1")
    wait(19s)
    expect count_runs(known_good) == 2
    wait(4s)
    expect count_runs(known_good) == 3 and run_command("status").stdout.contains("in service")
    expect worker.stderr().count("power cycle passed") == 2  // A new console begins with one.
  })
}

test "a withdrawn console that locks up when idle comes back at its first new chance" {
  with_club(() => {
    list_consoles(["a1"])
    Boards.lock_up_after = 2s
    Boards.broken.add("a1")
    worker = start_worker("--silence 1s --rest 3s")
    wait(2s)
    expect worker.stderr().contains("a1: withdrawn")
    Boards.broken.clear()
    wait(4s)
    expect runs_on("a1").size == 2 and run_command("status").stdout.contains("in service")
  })
}

type Seconds = Int where 1 <= it <= 8
type Ailment = hangs | says_fail

test "whatever a power cycle would cure is gone at a console's first new chance" (
  ailment: Ailment,
  rest: Seconds,
  lock_up_after: Seconds?,
  stopped_for: Seconds?,
) {
  with_club(() => {
    list_consoles(["a1"])
    if lock_up_after is some(time) { Boards.lock_up_after = Duration.from_seconds(time) }
    harm = if ailment is :hangs { "wreck" } else { "garble" }
    build = submit("comet", "fail on A\n{harm} the console")
    options = "--silence 500ms --rest {rest}s --allowance 1"
    worker = start_worker(options)
    expect scenarios.becomes_true(5s, () => worker.stderr().contains("a1: withdrawn"))
    if stopped_for is some(time) {
      kill()
      wait(Duration.from_seconds(time))
      _ = start_worker(options)
    } else {
      wait(Duration.from_seconds(rest))
    }

    wait(500ms)
    expect count_runs(known_good) == 3 and run_command("status").stdout.contains("in service")
    expect status_of(build) == "1 of 1 inconclusive"
  })
}

test "a slot with the wrong console in it is reported once, and left alone" {
  with_club(() => {
    write_list(club.list_of(["a1", "a2"]).replace("7002", "7003"))
    worker = start_worker()
    wait(30s)
    expect worker.stderr().count("a2: can't be reached") == 1
    expect Boards.runs == [("a1", known_good)]
  })
}

test "of two consoles that can't be reached, only the suspect is withdrawn" {
  with_club(() => {
    list_consoles(["a1", "a2"])
    blamed = submit("blamed", "fail on A")
    _ = start_worker()
    wait(5s)

    // One console is left in the middle of a run, and then both go away.
    _ = submit("stuck", "hang on A")
    wait(5s)
    kill()
    write_list(club.list_of(["a1", "a2"]).replace(":700", ":800"))
    _ = start_worker("--rest 30s")
    wait(25s)
    expect verdicts_of(blamed) == "A: blamed"
    wait(20s)
    status = run_command("status").stdout
    expect status.count("withdrawn") == 1 and status.count("in service") == 1
    expect verdicts_of(blamed) == "A: inconclusive"
  })
}

test "a console that's out of reach is withdrawn once, and checked as soon as it's back" {
  with_club(switched_on_after: 5m, () => {
    list_consoles(["a1"])
    build = submit("comet", "fine")
    worker = start_worker("--rest 1m")
    wait(299s)
    expect worker.stderr().count("a1: withdrawn") == 1
    wait(8s)
    expect worker.stderr().contains("a1: reached again") and verdicts_of(build) == "A: passed"
  })
}

test "a second worker refuses to start" {
  with_club(() => {
    _ = start_worker()
    wait(1s)
    expect run_command(club.work) == CommandResult {
      exit_code: 1,
      stderr: "rack: another process is using the journal: busy\n",
    }
  })
}

test "SIGTERM lets the running jobs end, and starts no more" {
  with_club(() => {
    stuck = submit("stuck", "hang on B")
    worker = start_worker("--silence 5s")
    wait(3s)
    worker.signal(:term)
    _ = submit("fine", "fine")
    expect worker.wait_for_exit(10s) == 0
    expect read_file(club.report_path(stuck)) is some(report) and report.contains("On b1 it hung")
    expect count_runs("fine") == 0 and worker.stderr().contains("stopping")
  })
}

test "each signal to stop waits for a long job, and a second Ctrl-C doesn't" {
  signal = each(unix.SignalKind.int, :term, :hup)
  is_impatient = each(false, true)
  with_club(() => {
    stuck = submit("stuck", "hang on B")
    worker = start_worker("--silence 3m")
    wait(3s)
    worker.signal(signal)
    wait(2m)
    expect worker.exit_code() is none
    if is_impatient {
      worker.signal(:int)
      expect worker.wait_for_exit(1s) == 130
    } else {
      expect worker.wait_for_exit(1m) == 0 and club.report_of(stuck).contains("On b1 it hung")
    }
  })
}
