// The rules have to hold through kills, power cuts, a bad disk and a bad network.
import server/scenarios {
  kill, main_host, power_loss, read_file, run_command, set_disk_fault, wait, write_file,
}
import ./bench/controller { Boards }
import ./club {
  TestBoards, count_runs, list_consoles, retest, shelve, start_worker, status_of, submit,
  verdicts_of, waiting_requests, with_club,
}

with scenarios, Boards = TestBoards {}

const quick = "--silence 1s --answer-limit 2s --rest 2s"

test "whatever fails, no build is lost, and each gets the verdict that it deserves" {
  set_time_limit(120s)
  with_club(() => {
    list_consoles(["a1", "a2", "a3"])
    good = submit("good", "fine")
    bad = submit("bad", "hang on A")
    simulate(() => {
      _ = start_worker(quick)
      wait(3s)
    })

    expect not verdicts_of(good).contains("blamed") and not verdicts_of(bad).contains("passed")
    power_loss()
    _ = start_worker(quick)
    wait(12s)
    expect verdicts_of(good) == "A: passed" and verdicts_of(bad) == "A: blamed"
  })
}

test "whatever fails, a build costs no more than its allowance" {
  set_time_limit(120s)
  with_club(() => {
    program = "hang on A\nhang on B"
    _ = submit("bad", program)
    simulate(() => {
      _ = start_worker("{quick} --allowance 2")
      wait(2s)
    })

    power_loss()
    _ = start_worker("{quick} --allowance 2")
    wait(8s)
    expect Boards.cycles.get(program) is some(cycles) and cycles <= 2
  })
}

test "a worker that's killed in every run still keeps to the allowance" {
  with_club(() => {
    list_consoles(["a1"])
    bad = submit("bad", "hang on A")
    for _ in 0..5 {
      _ = start_worker("--allowance 3")
      wait(2s)
      kill()
    }

    expect Boards.cycles.get("hang on A") == 3 and verdicts_of(bad) == "A: inconclusive"
  })
}

test "a worker that's frozen during a run doesn't take that for a hang" {
  with_club(() => {
    good = submit("good", "fine")
    _ = start_worker(quick)
    expect scenarios.becomes_true(5s, () => count_runs("fine") > 0)
    main_host().pause(1m)
    wait(70s)
    expect read_file(club.report_path(good)) is some(report) and not report.contains("hung")
    expect verdicts_of(good) == "A: passed, B: passed"
  })
}

test "a worker that can't write its journal stops, and the next one carries on" {
  with_club(() => {
    bad = submit("bad", "hang on A\nfail on B")
    worker = start_worker("--silence 5s")
    wait(3s)
    set_disk_fault(:error)
    expect worker.wait_for_exit(10s) == 1
    set_disk_fault(:ok)
    _ = start_worker(quick)
    wait(10s)
    expect verdicts_of(bad) == "A: blamed, B: inconclusive"
  })
}

test "a worker that's stopped by its journal says so in its last line" {
  fault = each(scenarios.DiskFault.full, :error)
  with_club(() => {
    _ = submit("bad", "hang on A")
    worker = start_worker("--silence 5s")
    wait(3s)
    set_disk_fault(fault)
    expect worker.wait_for_exit(10s) == 1
    last_line = worker.stderr().lines().last() else ""
    expect last_line.starts_with("rack: ") and last_line.contains("journal")
  })
}

test "whichever sync fails as a build arrives, the build isn't lost" {
  syncs_that_work = each(0..8)
  with_club(() => {
    list_consoles(["a1"])
    worker = start_worker()
    wait(2.5s)
    good = submit("good", "fine")
    set_disk_fault(:error_after(syncs_that_work), optional: true)
    wait(3s)

    // Only trouble with a build's own files is waited out. The journal's stops the worker.
    complaints = worker.stderr().lines().filter_map(line => line.strip_prefix("inbox: "))
    expect complaints.all(line => line.contains("data/builds") or line.contains("data/inbox"))
    set_disk_fault(:ok)
    power_loss()
    _ = start_worker()
    wait(5s)
    expect verdicts_of(good) == "A: passed"
  })
}

// Faults can make a1 lose a build's run twice, and it's then not given that build again.
fn add_second_console() { list_consoles(["a1", "a2"]) }

test "whatever fails, no request is lost, and no build passes with fewer passes than it came with" {
  set_time_limit(120s)
  with_club(() => {
    list_consoles(["a1"])
    build = submit("good", "fine", "--passes 2")
    retest(build, "--passes 3 --allowance 20")
    simulate(() => {
      _ = start_worker("{quick} --max-allowance 15")
      wait(2s)
    })

    power_loss()
    status = status_of(build)
    expect not status.contains("passed")
      or status.ends_with("of 10 passed (2/2)")
      or status.ends_with("of 15 passed (3/3)")

    add_second_console()
    _ = start_worker("{quick} --max-allowance 15")
    wait(8s)
    expect status_of(build).ends_with("of 15 passed (3/3)")
  })
}

test "a power cut at any stage after a retest doesn't lose it" {
  time_before_cut = each(0s, 500ms, 1s, 5s)
  with_club(() => {
    build = submit("comet", "fine")
    _ = start_worker()
    wait(2.2s)
    retest(build, "--passes 2 --allowance 11")
    wait(time_before_cut)
    power_loss()
    _ = start_worker()
    wait(5s)
    expect status_of(build).ends_with("of 11 passed (2/2) passed (2/2)")
  })
}

test "a retest whose file outlives the worker that took it isn't taken again" {
  with_club(() => {
    build = submit("comet", "fine")
    retest(build, "--allowance 25")
    [path] = waiting_requests() else panic("there should be one retest")
    request = scenarios.read_file_bytes(path) else panic("it was just listed")
    _ = start_worker("--max-allowance 12")
    wait(3s)
    kill()

    write_file(path, request)
    worker = start_worker()
    wait(3s)
    expect status_of(build) == "0 of 12 passed passed" and not worker.stderr().contains("retest")
    expect scenarios.read_file_bytes(path) is none
  })
}

test "whatever fails, a build's requests keep their order, and its shelving isn't lost" {
  set_time_limit(120s)
  ends_shelved = each(true, false)
  with_club(() => {
    list_consoles(["a1"])
    build = submit("good", "fine")
    if not ends_shelved { shelve(build) }
    retest(build, "--allowance 12")
    if ends_shelved { shelve(build) }
    simulate(() => {
      _ = start_worker(quick)
      wait(1.5s)
    })

    power_loss()
    add_second_console()
    _ = start_worker(quick)
    wait(8s)
    expect status_of(build).contains(if ends_shelved { "of 12, shelved" } else { "of 12 passed" })
  })
}

test "whatever fails, a shelving that was accepted holds, and erases nothing" {
  set_time_limit(120s)
  with_club(() => {
    list_consoles(["a1"])
    build = submit("bad", "hang on A")
    _ = start_worker(quick)
    wait(4s)
    kill()
    var is_accepted = false
    simulate(() => {
      is_accepted = run_command("shelve {build.text()}").exit_code == 0
    })

    power_loss()
    if not is_accepted { shelve(build) }
    list_consoles(["a1", "b1"])
    _ = start_worker(quick)
    wait(4s)
    expect status_of(build) == "1 of 10, shelved inconclusive inconclusive"
    expect club.report_of(build).contains("On a1 it hung")
    expect count_runs("hang on A") == 1
  })
}

test "a power cut at any stage after a shelving doesn't lose it, and no run follows the restart" {
  time_before_cut = each(0s, 500ms, 1s, 5s)
  with_club(() => {
    build = submit("comet", "fine", "--passes 100")
    _ = start_worker()
    wait(2.2s)
    shelve(build)
    wait(time_before_cut)
    power_loss()
    wait(1s)
    runs = count_runs("fine")
    _ = start_worker()
    wait(5s)
    expect status_of(build).contains("of 10, shelved inconclusive")
    expect count_runs("fine") == runs
  })
}
