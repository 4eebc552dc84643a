import file_details
import io
import system { FileTime }
import server/scenarios { kill, power_loss, read_file, run_command, wait, write_file }
import ./bench/controller { Boards }
import ./club {
  TestBoards, all_runs, count_runs, known_good, list_consoles, runs_on, start_worker, status_of,
  submit, verdicts_of, with_club,
}
import ./names { BuildName, Name }

with scenarios, Boards = TestBoards {}

test "builds that wait in the inbox run in the order that they were submitted" {
  with_club(() => {
    list_consoles(["a1"])

    // This is neither the order of their names nor its reverse.
    titles: List<Name> = ["maze", "zebra", "apple", "quest"]
    for title in titles {
      _ = submit(title, title)
      wait(1s)
    }

    _ = start_worker()
    wait(5s)
    expect all_runs() == [known_good, "maze", "zebra", "apple", "quest"]
  })
}

test "a build keeps the allowance that the worker had when it arrived" {
  with_club(() => {
    early = submit("early", "one")
    _ = start_worker("--allowance 3")
    wait(5s)
    kill()
    _ = submit("early", "one")
    late = submit("late", "two")
    _ = start_worker()
    wait(5s)
    expect club.report_of(early).contains("Power cycles used: 0 of 3\n")
    expect club.report_of(late).contains("Power cycles used: 0 of 10\n")
  })
}

test "another author, title or file makes another build" {
  with_club(() => {
    list_consoles(["a1"])
    _ = start_worker()
    write_file("one", "one")
    write_file("two", "two")
    for build in [
      "ann comet one", "bo comet one", "ann maze one", "ann comet two", "ann comet one",
    ] {
      expect run_command("submit {build}").exit_code == 0
      wait(2s)
    }

    expect all_runs() == [known_good, "one", "one", "one", "two"]
  })
}

test "a power cut at any stage after a submission doesn't lose the build" {
  time_before_cut = each(0s, 500ms, 1s, 5s)
  with_club(() => {
    _ = start_worker()
    wait(1.2s)
    build = submit("comet", "fine")
    wait(time_before_cut)
    power_loss()
    _ = start_worker()
    wait(5s)
    expect verdicts_of(build) == "A: passed, B: passed"
  })
}

test "a file that's still being saved in the inbox, or a folder there, is passed over in silence" {
  with_club(() => {
    write_file("data/inbox/.ann.comet.ba7816bf8f01.tmp", "ab")
    write_file("data/inbox/old/notes.txt", "hello")
    worker = start_worker()
    wait(3s)
    expect not worker.stderr().contains("inbox")
    expect read_file("data/inbox/.ann.comet.ba7816bf8f01.tmp") == "ab"
  })
}

test "a stray or incomplete file in the inbox is reported once, and never run" {
  with_club(() => {
    write_file("data/inbox/notes.txt", "hello")
    write_file("data/inbox/ann.comet.ba7816bf8f01", "ab")
    worker = start_worker()
    wait(5s)
    expect worker.stderr().count("is ignored") == 2 and runs_on("b1") == [known_good]

    write_file("data/inbox/ann.comet.ba7816bf8f01", "abc")
    wait(5s)
    expect runs_on("b1") == [known_good, "abc"]
  })
}

test "a stray file in the inbox is read once, and a build can be submitted over it" {
  file = each("comet.final.iso", "ann.comet.44c7023e0bae")
  with_club(() => {
    write_file("data/inbox/{file}", "not a build\n")
    worker = start_worker()
    wait(10s)
    expect club.count_reads("data/inbox/{file}") == 1
    expect worker.stderr().count("inbox: {file} is ignored") == 1
    expect read_file("data/inbox/{file}") == "not a build\n"

    build = submit("comet", "hang on A\n")
    wait(5s)
    expect status_of(build).ends_with(" passed")
  })
}

// The first two files are named for Ann's comet, whose bytes are "abc".
const inbox_files = [
  "ann.comet.ba7816bf8f01", "ann.comet.ba7816bf8f01.2", "comet.final.iso", "comet.final.iso.3",
]

type InboxFile = Int where 0 <= it < 4

type Change =
  | write(InboxFile, is_comet: Bool, is_backdated: Bool)
  | remove(InboxFile)
  | restart(has_request: Bool)

type Changes = List<Change> where it.size <= 6

// Writes in place, and sets the file's date, as `cp -p` does. So only its bytes may be different.
fn write_backdated(path: Path, contents: Str) {
  date = FileTime.from_seconds(1_000_000_000)
  scenarios.main_host().run_function(() => {
    io.open_to_write(path).write_at(0, contents) catch e { panic("{e}") }
    file_details.set_times(path, date, date) catch e { panic("{e}") }
  })
}

test "a worker reads a stray file once after each change, and takes it if it's the build" (
  changes: Changes,
) {
  with_club(() => {
    maze = submit("maze", "fine")
    _ = start_worker()
    wait(2s)

    var strays = Map<Text, Text>()
    for change in changes {
      reads_before = inbox_files.map(file => club.count_reads("data/inbox/{file}"))
      var changed = Set<Text>()
      match change {
        :write(at, is_comet, is_backdated) => {
          file = inbox_files[at]
          contents = if is_comet { "abc" } else { "abd" }
          if is_backdated {
            write_backdated("data/inbox/{file}", contents)
          } else {
            write_file("data/inbox/{file}", contents)
          }

          changed.add(file)
          if is_comet and at < 2 { strays.swap_remove(file) } else { strays[file] = contents }
        }
        :remove(at) => if strays.swap_remove(inbox_files[at]) is not none {
          scenarios.remove_file("data/inbox/{inbox_files[at]}")
        }
        :restart(has_request) => {
          kill()
          if has_request { club.shelve(maze) }
          worker = start_worker()
          wait(2s)
          expect worker.stderr().count("is ignored") == strays.size
          changed = Set.of(strays.keys())
        }
      }

      wait(3s)
      for at, file in inbox_files {
        expect read_file("data/inbox/{file}") == strays.get(file)
        if not strays.has(file) { continue }
        reads = club.count_reads("data/inbox/{file}") - reads_before[at]
        expect reads == if changed.has(file) { 1 } else { 0 }
      }
    }
  })
}

test "an empty build that an older `rack submit` left in the inbox is still run" {
  with_club(() => {
    build = BuildName.of_image("ann", "blank", "")
    write_file("data/inbox/{build.text()}", "")
    _ = start_worker()
    wait(5s)
    expect verdicts_of(build) == "A: passed, B: passed"
  })
}

test "a build that couldn't be read in the inbox is tried again, though it hasn't changed" {
  with_club(() => {
    build = submit("comet", "fine")
    scenarios.main_host().edit_disk(disk => disk.denied.push("data/inbox/{build.text()}"))
    worker = start_worker()
    wait(5s)
    expect worker.stderr().count("inbox: ") == 1 and verdicts_of(build) == "no report"
    scenarios.main_host().edit_disk(disk => disk.denied.clear())
    wait(5s)
    expect verdicts_of(build) == "A: passed, B: passed"
  })
}

test "a build that can't be stored waits in the inbox until it can be" {
  with_club(() => {
    write_file("data/builds", "a file in the folder's place")
    build = submit("comet", "fine")
    worker = start_worker()
    wait(5s)
    expect worker.stderr().count("inbox: ") == 1 and verdicts_of(build) == "no report"
    scenarios.remove_file("data/builds")
    wait(5s)
    expect verdicts_of(build) == "A: passed, B: passed"
  })
}

test "every command keeps to the folder that --data names" {
  with_club(() => {
    write_file("game", "abc")
    expect run_command("--data club submit ann comet game").exit_code == 0
    _ = scenarios.start_command("--data club {club.work}")
    wait(5s)
    expect read_file("club/reports/ann/comet.ba7816bf8f01.txt") is not none
    expect run_command("--data club status").stdout.contains("ann.comet.ba7816bf8f01")
    expect run_command("status").exit_code == 1
  })
}

test "submitting a build again can raise its passes, but not lower them or add cycles" {
  with_club(() => {
    build = submit("comet", "hang on B", "--passes 2")
    _ = start_worker("--silence 1s --allowance 2")
    wait(5s)
    expect status_of(build) == "1 of 2 passed (2/2) inconclusive (0/2)"
    kill()
    _ = start_worker()
    for passes in [4, 3, 1] {
      _ = submit("comet", "hang on B", "--passes {passes}")
      wait(3s)
      expect status_of(build) == "1 of 2 passed (4/4) inconclusive (0/4)"
    }

    expect count_runs("hang on B") == 5
  })
}

test "a build that's submitted twice has the most passes, and the age of its latest submission" {
  (first, second) = each((1, 2), (2, 1), (2, 2))
  with_club(() => {
    list_consoles(["a1"])
    submissions: List<(Name, Int)> = [("comet", first), ("maze", 1), ("comet", second)]
    for (title, passes) in submissions {
      _ = submit(title, title, "--passes {passes}")
      wait(1s)
    }

    _ = start_worker()
    wait(5s)
    expect all_runs() == [known_good, "maze", "comet", "comet"]
    expect scenarios.main_host()
      .edit_disk(disk => not disk.files.any((path, _) => path.contains("inbox")))
  })
}

test "a build needs the passes of a submission whose file is damaged, if another brings it in" {
  with_club(() => {
    build = submit("comet", "fine", "--passes 3")
    write_file("data/inbox/{build.text()}.3", "fi")
    _ = submit("comet", "fine")
    _ = start_worker()
    wait(5s)
    expect status_of(build) == "0 of 10 passed (3/3) passed (3/3)"
  })
}
