import file_details
import io
import system
import server/scenarios { kill, main_host, read_file, remove_file, wait, write_file }
import ./bench/controller { Boards }
import ./club {
  TestBoards, known_good, list_consoles, report_of, runs_on, start_worker, stored_path, submit,
  verdicts_of, with_club,
}
import ./names { BuildName }

with scenarios, Boards = TestBoards {}

table Trouble | complaint: Str {
  missing     | "missing"
  damaged     | "damaged"
  emptied     | "damaged"
  folder      | "it's a folder"
  denied      | "access is denied"
  link_loop   | "invalid"
  link_away   | "access is denied"
}

fn spoil(build: BuildName, trouble: Trouble) {
  path = system.any_path(stored_path(build))
  main_host().run_function(() => {
    if trouble is not :denied { io.remove(path) }
    match trouble {
      :missing => {}
      :damaged => io.save(path, "fail on B")
      :emptied => io.save(path, "")
      :folder => io.make_folders(path)
      :denied => file_details.chmod(path, 0)
      :link_loop => file_details.make_symlink(system.any_path(build.text()), path)
      :link_away => file_details.make_symlink("../../known-good.rom", path)
    }
  })
}

fn mend(build: BuildName, program: Str) {
  main_host().run_function(() => io.remove(system.any_path(stored_path(build))))
  write_file(stored_path(build), program)
}

// Leaves a stopped rack, with a build that's blamed on A and has yet to run on B.
fn blame_on_a() -> BuildName {
  list_consoles(["a1", "a2"])
  build = submit("comet", "hang on A")
  _ = start_worker("--silence 1s --allowance 3")
  wait(6s)
  kill()
  list_consoles(["a1", "a2", "b1"])
  build
}

test "whatever is wrong with a build's file, it only holds that build back, until it's mended" {
  trouble = each(Trouble.all)
  with_club(() => {
    held = blame_on_a()
    spoil(held, trouble)
    newer = submit("newer", "newer")
    worker = start_worker()
    wait(3m)
    expect verdicts_of(newer) == "A: passed, B: passed"
    expect verdicts_of(held) == "A: blamed, B: inconclusive"
    [complaint] = worker.stderr().lines().filter(line => line.contains(held.text()))
      else panic("it should be logged once")

    expect complaint.contains(trouble.complaint)

    mend(held, "hang on A")
    wait(1m)
    expect verdicts_of(held) == "A: blamed, B: passed"
    expect report_of(held).contains("Power cycles used: 2 of 3\n")
    expect runs_on("b1") == [known_good, "newer", "hang on A"]
  })
}

test "a build that's mended while the rack is stopped goes before newer ones at the start" {
  trouble = each(Trouble.all)
  with_club(() => {
    held = blame_on_a()
    spoil(held, trouble)
    _ = start_worker()
    wait(3s)
    kill()
    mend(held, "hang on A")
    _ = submit("newer", "newer")
    _ = start_worker()
    wait(3s)
    expect runs_on("b1") == [known_good, "hang on A", "newer"]
  })
}

test "each start says once why a build is still held back" {
  with_club(() => {
    held = blame_on_a()
    spoil(held, :folder)
    for _ in 0..2 {
      worker = start_worker()
      wait(2m)
      expect worker.stderr().count("it's a folder") == 1
      kill()
    }
  })
}

test "a build that's submitted again, with a folder in its place, holds up no other" {
  with_club(() => {
    held = blame_on_a()
    spoil(held, :folder)
    _ = submit("comet", "hang on A")
    wait(1s)
    newer = submit("newer", "newer")
    worker = start_worker()
    wait(5s)
    expect verdicts_of(newer) == "A: passed, B: passed" and worker.stderr().count("inbox: ") == 1

    spoil(held, :missing)
    wait(5s)
    expect verdicts_of(held) == "A: blamed, B: passed"
  })
}

test "a stored build that can't be read is held back, and a newer one gets its verdict" {
  with_club(() => {
    list_consoles(["a1"])
    build = submit("comet", "fine")
    _ = start_worker()
    wait(5s)
    kill()
    remove_file(stored_path(build))
    write_file("{stored_path(build)}/in-the-way", "")
    list_consoles(["a1", "b1"])
    newer = submit("newer", "newer")
    worker = start_worker()
    wait(5s)
    expect worker.exit_code() is none and verdicts_of(newer) == "A: passed, B: passed"
    expect worker.stderr().contains("it's a folder")
    expect verdicts_of(build) == "A: passed, B: inconclusive"
  })
}

test "a build whose file is lost or damaged isn't run, and submitting it again mends it" {
  with_club(() => {
    list_consoles(["a1"])
    _ = submit("slow", "hang on A")
    _ = start_worker("--silence 5s")
    wait(1s)
    build = submit("comet", "fine")
    wait(2s)
    stored = stored_path(build)
    if each(true, false) { remove_file(stored) } else { write_file(stored, "fail on A") }
    wait(10s)
    expect read_file(club.report_path(build)) is some(report) and report.contains("submit it again")
    expect runs_on("a1") == [known_good, "hang on A", known_good]

    _ = submit("comet", "fine")
    wait(5s)
    expect verdicts_of(build) == "A: passed"
  })
}
