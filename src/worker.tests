import server/scenarios { CommandResult, read_file, run_command, wait, write_file }
import ./bench/controller { Boards }
import ./club { TestBoards, known_good, start_worker, submit, with_club }

with scenarios, Boards = TestBoards {}

fn runs_on(console: Str) -> List<Text> {
  Boards.runs.filter(run => run.0 == console).map(run => run.1)
}

fn count_runs(program: Str) -> Int { Boards.runs.count(run => run.1 == program) }

test "builds that arrive before and during the work each run once on each revision" {
  with_club(() => {
    early = submit("early", "one")
    _ = start_worker()
    wait(5s)
    _ = submit("late", "two")
    _ = submit("early", "one")
    wait(5s)
    expect count_runs("one") == 2 and count_runs("two") == 2
    expect runs_on("b1") == [known_good, "one", "two"]
    expect read_file("data/inbox/{early.text()}") is none
  })
}

test "a hang on one console doesn't hold up the others" {
  with_club(() => {
    _ = submit("stuck", "hang on A")
    _ = submit("fine", "fine")
    _ = start_worker()
    wait(10s)
    expect count_runs("hang on A") == 2 and count_runs("fine") == 2
  })
}

test "a build that hangs everywhere costs its allowance and no more" {
  allowance = each(1, 2, 3, 4)
  with_club(() => {
    _ = submit("stuck", "hang on A\nhang on B")
    _ = start_worker("--silence 2s --allowance {allowance}")
    wait(20s)
    expect Boards.cycles.get("hang on A\nhang on B") == min(allowance, 3)
  })
}

test "SIGTERM lets the running jobs end, and starts no more" {
  with_club(() => {
    _ = submit("stuck", "hang on B")
    worker = start_worker("--silence 5s")
    wait(3s)
    worker.signal(:term)
    _ = submit("fine", "fine")
    expect worker.wait_for_exit(10s) == 0
    expect worker.stderr().contains("hung: no progress after 3") and count_runs("fine") == 0
  })
}

test "a stray or incomplete file in the inbox is reported once, and never run" {
  with_club(() => {
    write_file("data/inbox/notes.txt", "hello")
    write_file("data/inbox/ann.comet.ba7816bf8f01", "ab")
    worker = start_worker()
    wait(5s)
    expect worker.stderr().count("is ignored") == 2 and runs_on("b1") == [known_good]

    write_file("data/inbox/ann.comet.ba7816bf8f01", "abc")
    wait(5s)
    expect runs_on("b1") == [known_good, "abc"]
  })
}

test "each console is checked once, and a broken one after each rest until it passes" {
  with_club(() => {
    Boards.broken.add("a2")
    worker = start_worker("--silence 5s --rest 20s")
    wait(15s)
    expect runs_on("a2").size == 1 and worker.stderr().contains("a2: withdrawn")
    wait(25s)
    expect runs_on("a2").size == 2
    Boards.broken.clear()
    wait(1m)
    expect runs_on("a2").size == 3 and runs_on("a1") == [known_good]
  })
}

test "a slot with the wrong console in it is reported once, and left alone" {
  with_club(() => {
    write_file("consoles.json", club.list_of(["a1", "a2"]).replace("7002", "7003"))
    worker = start_worker()
    wait(30s)
    expect worker.stderr().count("a2: can't be reached") == 1
    expect Boards.runs == [("a1", known_good)]
  })
}

test "a second worker refuses to start" {
  with_club(() => {
    _ = start_worker()
    wait(1s)
    expect run_command(club.work) == CommandResult {
      exit_code: 1,
      stderr: "rack: another process is using the journal: busy\n",
    }
  })
}

table BadList | text: Str | complaint: Str {
  empty       | "[]"      | "no consoles are listed"
  twice       | `[{"name":"a","revision":"A","address":"x:1"},{"name":"a","revision":"A","address":"x:2"}]` | "console a is listed twice"
  no_port     | `[{"name":"a","revision":"A","address":"x"}]` | "has to be HOST:PORT"
  bad_name    | `[{"name":"a 1","revision":"A","address":"x:1"}]` | "ASCII letters"
}

test "a bad list of consoles is refused" {
  list = each(BadList.all)
  with_club(() => {
    write_file("consoles.json", list.text)
    result = run_command(club.work)
    expect result.exit_code == 1 and result.stderr.contains(list.complaint)
  })
}
