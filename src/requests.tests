import codec
import file_details
import io
import system
import tasks
import server/scenarios { kill, main_host, read_file, remove_file, wait, write_file }
import ./bench/controller { Boards }
import ./names { BuildName }
import ./club {
  TestBoards, count_runs, list_consoles, report_of, retest, shelve, start_worker, status_of,
  stored_path, submit, waiting_requests, with_club,
}

with scenarios, Boards = TestBoards {}

test "a passed build is inconclusive after a retest, until it has the further passes" {
  with_club(() => {
    build = submit("comet", "fail on A")
    _ = start_worker()
    wait(5s)
    expect status_of(build) == "0 of 10 blamed passed"
    retest(build, "--passes 50")
    wait(3s)
    expect report_of(build).contains("Revision B: inconclusive")
    wait(10s)
    expect status_of(build) == "0 of 10 blamed (0/50) passed (50/50)"
    expect report_of(build).ends_with("passed\n  Passes: 50 of 50\n  - On b1 it passed 50 times\n")
    expect count_runs("fail on A") == 52
  })
}

test "a retest gives a build that has run out of cycles more, up to the worker's maximum" {
  (asked, status) = each(
    (1, "1 of 1 inconclusive"),
    (2, "2 of 2 blamed"),
    (4, "2 of 4 blamed"),
    (5, "2 of 4 blamed"),
  )
  with_club(() => {
    list_consoles(["a1", "a2"])
    build = submit("comet", "hang on A")
    _ = start_worker("--silence 1s --allowance 1")
    wait(5s)
    kill()
    retest(build, "--allowance {asked}")
    worker = start_worker("--silence 1s --max-allowance 4")
    wait(5s)
    expect status_of(build) == status
    expect worker.stderr().count("counts as the maximum of 4") == Int(asked > 4)
  })
}

test "the maximum is 30 by default, and doesn't limit the worker's own allowance" {
  (own, granted) = each((10, 30), (40, 40))
  with_club(() => {
    build = submit("comet", "fine")
    retest(build, "--allowance 50")
    worker = start_worker("--allowance {own}")
    wait(5s)
    expect status_of(build) == "0 of {granted} passed passed"
    expect worker.stderr().contains("an allowance of 50, which counts as the maximum of 30")
  })
}

test "a retest waits for a build that can't be stored yet" {
  with_club(() => {
    write_file("data/builds", "a file in the folder's place")
    build = submit("comet", "fine")
    retest(build, "--passes 3")
    worker = start_worker()
    wait(5s)
    expect worker.stderr().count("is waiting for its build") == 1
    remove_file("data/builds")
    wait(5s)
    expect status_of(build) == "0 of 10 passed (3/3) passed (3/3)"
  })
}

test "a build that's held back can be retested, and goes on once it's submitted again" {
  with_club(() => {
    build = submit("comet", "fine")
    _ = start_worker()
    wait(5s)
    remove_file(stored_path(build))
    for passes in [2, 3] {
      retest(build, "--passes {passes}")
      wait(3s)
      expect report_of(build).count("submit it again.\n  Passes: 1 of {passes}\n") == 2
    }

    _ = submit("comet", "fine")
    wait(5s)
    expect status_of(build) == "0 of 10 passed (3/3) passed (3/3)"
  })
}

test "requests that are made at once all count" {
  with_club(() => {
    _ = start_worker()
    build = submit("comet", "fine")
    wait(each(0s, 1s, 3s))
    _ = tasks.all(
      () => retest(build, "--passes 2 --allowance 12"),
      () => retest(build, "--allowance 15"),
      () => retest(build, "--passes 4"),
      () => submit("comet", "fine", "--passes 3"),
    )
    wait(5s)
    expect status_of(build) == "0 of 15 passed (4/4) passed (4/4)"
  })
}

test "a stray file among the retests is reported once, and holds up none" {
  contents = each("hello", "x".repeat(5000))
  with_club(() => {
    write_file("data/retests/notes.txt", contents)
    build = submit("comet", "fine")
    retest(build, "--passes 2")
    worker = start_worker()
    wait(5s)
    expect worker.stderr().count("is ignored") == 1
    expect read_file("data/retests/notes.txt") == contents
    expect status_of(build) == "0 of 10 passed (2/2) passed (2/2)"
  })
}

test "a retest that was waiting before builds could be shelved is still taken" {
  with_club(() => {
    build = submit("comet", "fine")
    saved = codec.from_hex(
      "82383100e6836c2df9ac2cf545636f6d65744c64313461353862616538303443616e6e83d85d2d7a"
        + "60b0582037336233333932313566363064373839316538623737613532656238393764610c02"
    ) else panic("that's hex")
    write_file("data/retests/ann.comet.d14a58bae804.73b339215f60d7891e8b77a52eb897da", saved)
    _ = start_worker()
    wait(5s)
    expect status_of(build) == "0 of 12 passed (2/2) passed (2/2)"
  })
}

test "a shelved build's run ends and counts, and no other starts until it's retested" {
  with_club(() => {
    list_consoles(["a1"])
    build = submit("comet", "hang on A")
    _ = start_worker("--silence 5s")
    wait(2s)
    shelve(build)
    wait(2.5s)
    expect report_of(build).contains("again.\n\nRevision A: inconclusive. It's running now.")
    wait(5s)
    expect status_of(build) == "1 of 10, shelved inconclusive"

    // Nothing but a retest starts it again.
    kill()
    list_consoles(["a1", "a2", "b1"])
    _ = start_worker("--silence 1s")
    _ = submit("comet", "hang on A")
    wait(5s)
    report = report_of(build)
    expect report.count("inconclusive. It was shelved.") == 2
    shelve(build)
    wait(5s)
    expect report_of(build) == report and count_runs("hang on A") == 1

    retest(build, "--passes 1")
    wait(5s)
    expect status_of(build) == "2 of 10 blamed passed"
  })
}

test "a shelved build that's submitted again for more passes needs them, but isn't run" {
  with_club(() => {
    build = submit("comet", "fine")
    _ = start_worker()
    wait(3s)
    shelve(build)
    wait(3s)
    expect status_of(build) == "0 of 10, shelved passed passed"
    _ = submit("comet", "fine", "--passes 2")
    wait(3s)
    expect status_of(build) == "0 of 10, shelved inconclusive (1/2) inconclusive (1/2)"
  })
}

// Makes this the newest file, as restoring it from a backup would.
fn touch(file: Str) {
  wait(1s)
  path = system.any_path(file)
  main_host().run_function(() => io.save(path, io.read(path)))
}

type Move = shelve | retest | let_worker_run | redate_files

test "a build's shelvings and retests take effect in order, whatever their files' dates" {
  moves: List<Move> = [each(Move.all), each(Move.all), each(Move.all), :let_worker_run]
  with_club(() => {
    list_consoles(["a1"])
    build = submit("comet", "fine")
    var is_shelved = false
    for move in moves {
      if move is :shelve | :retest { is_shelved = move is :shelve }
      match move {
        :shelve => shelve(build)
        :retest => retest(build, "--passes 1")
        :redate_files => for file in waiting_requests().reversed() { touch(file) }
        :let_worker_run => {
          _ = start_worker()
          wait(500ms)
          kill()
          expect status_of(build).contains("shelved") == is_shelved
            and waiting_requests().is_empty()
        }
      }
    }
  })
}

fn set_mode(path: Str, mode: Int) {
  main_host().run_function(() => file_details.chmod(system.any_path(path), mode))
}

fn ask_to_shelve(build: BuildName, should_shelve: Bool) {
  if should_shelve { shelve(build) } else { retest(build, "--passes 1") }
}

test "the last of a dozen requests has the last word, though its file is the oldest" {
  ends_shelved = each(false, true)
  with_club(() => {
    build = submit("comet", "fine")
    for _ in 0..11 { ask_to_shelve(build, not ends_shelved) }
    earlier = waiting_requests()
    ask_to_shelve(build, ends_shelved)
    for file in earlier { touch(file) }
    _ = start_worker()
    wait(3s)
    expect status_of(build).contains("shelved") == ends_shelved and waiting_requests().is_empty()
  })
}

test "a request that can't be read holds up its build's later ones, and no other's" {
  ends_shelved = each(false, true)
  with_club(() => {
    build = submit("comet", "fine")
    other = submit("maze", "fine")
    ask_to_shelve(build, not ends_shelved)
    [first] = waiting_requests() else panic("there should be one request")
    set_mode(first, 0)
    ask_to_shelve(build, ends_shelved)
    shelve(other)
    worker = start_worker()
    wait(3s)
    expect status_of(other).contains("shelved") and worker.stderr().count("access is denied") == 1
    set_mode(first, 0o644)
    wait(3s)
    expect status_of(build).contains("shelved") == ends_shelved and waiting_requests().is_empty()
  })
}

test "a request that's damaged, or can't be removed, holds up no later one" {
  is_damaged = each(false, true)
  with_club(() => {
    build = submit("comet", "fine")
    retest(build, "--passes 1")
    [first] = waiting_requests() else panic("there should be one request")
    shelve(build)
    if is_damaged { write_file(first, "junk") } else { set_mode("data/retests", 0o555) }
    _ = start_worker()
    wait(5s)
    expect status_of(build).contains("shelved") and waiting_requests().has(first)
  })
}

test "a request that comes after several that were made at once has the last word" {
  ends_shelved = each(false, true)
  with_club(() => {
    _ = start_worker()
    build = submit("comet", "fine")
    wait(each(0s, 1s, 1.5s))
    tasks.each_index(4, at => ask_to_shelve(build, at % 2 == 0))
    ask_to_shelve(build, ends_shelved)
    wait(3s)
    expect status_of(build).contains("shelved") == ends_shelved and waiting_requests().is_empty()
  })
}

test "builds that are shelved while the worker is stopped get no run when it starts" {
  with_club(() => {
    list_consoles(["a1", "a2"])
    known = submit("known", "known", "--passes 100")
    _ = start_worker()
    wait(3s)
    shelve(known)
    wait(3s)
    kill()

    // One is still in the inbox, and the other leaves the shelf and goes back on it.
    new = submit("new", "new")
    shelve(new)
    retest(known, "--passes 1")
    shelve(known)
    runs = Boards.runs
    _ = start_worker()
    wait(5s)
    expect Boards.runs == runs and status_of(new) == "0 of 10, shelved inconclusive"
  })
}
