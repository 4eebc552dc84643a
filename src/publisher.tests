import io
import system
import server/scenarios {
  CommandResult, kill, main_host, read_file, remove_file, run_command, wait, write_file,
}
import ./bench/controller { Boards }
import ./club {
  TestBoards, list_consoles, report_of, report_path, start_worker, submit, verdicts_of, with_club,
}
import ./names { BuildName }

with scenarios, Boards = TestBoards {}

fn stat_of(build: BuildName) -> io.Stat? {
  main_host().run_function(() => io.stat(system.any_path(report_path(build))))
}

test "a report that's right is left alone, through other work and a restart" {
  with_club(() => {
    build = submit("comet", "fine")
    _ = start_worker()
    wait(5s)
    written = stat_of(build) else panic("there's no report")
    _ = submit("other", "fail on A")
    wait(5s)
    kill()
    _ = start_worker()
    wait(5s)
    expect stat_of(build)?.modified == written.modified
  })
}

test "a report that's deleted or damaged comes back at a restart" {
  with_club(() => {
    build = submit("comet", "fail on A")
    _ = start_worker()
    wait(5s)
    report = report_of(build)
    kill()
    if each(true, false) {
      remove_file(report_path(build))
    } else {
      write_file(report_path(build), "")
    }

    _ = start_worker()
    wait(2s)
    expect read_file(report_path(build)) == report
  })
}

test "a report is no more than two seconds behind" {
  with_club(() => {
    build = submit("comet", "hang on B")
    worker = start_worker("--silence 5s")
    expect scenarios.becomes_true(10s, () => worker.stderr().contains("hung"))
    wait(1.5s)
    expect report_of(build).contains("On b1 it hung")
  })
}

test "a console of a new revision is given the old builds, whose reports gain its verdict" {
  with_club(() => {
    list_consoles(["b1"])
    build = submit("comet", "fail on B")
    _ = start_worker()
    wait(5s)
    expect verdicts_of(build) == "B: inconclusive"
    kill()
    list_consoles(["b1", "a1"])
    _ = start_worker()
    wait(5s)
    expect verdicts_of(build) == "A: passed, B: inconclusive"
  })
}

test "a report that can't be written holds up no other, and is written once it can be" {
  with_club(() => {
    blocked = submit("blocked", "one")
    other = submit("other", "two")
    write_file("{report_path(blocked)}/in-the-way", "")
    _ = start_worker()
    wait(5s)
    expect verdicts_of(other) == "A: passed, B: passed"
    main_host().run_function(() => io.remove_tree(system.any_path(report_path(blocked))))
    wait(1m)
    expect verdicts_of(blocked) == "A: passed, B: passed"
  })
}

test "status shows the rack while the worker runs" {
  with_club(() => {
    expect run_command("status")
      == CommandResult { exit_code: 1, stderr: "rack: no worker has used this data folder yet\n" }
    Boards.broken.add("a3")
    failing = submit("failing", "fail on A")
    _ = start_worker("--silence 5s")
    wait(10s)
    stuck = submit("stuck", "hang on B")
    wait(3s)
    expect run_command("status").stdout == """
      CONSOLE  REVISION  STANDING    JOB
      a1       A         in service  -
      a2       A         in service  -
      a3       A         withdrawn   -
      b1       B         in service  {stuck.text()}

      BUILD                     POWER CYCLES  A       B
      {failing.text()}  0 of 10       blamed  passed
      {stuck.text()}    0 of 10       passed  inconclusive

      """
  })
}
