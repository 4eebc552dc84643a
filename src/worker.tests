import server/scenarios { CommandResult, run_command, wait, write_file }
import ./bench/controller { Boards }
import ./club { TestBoards, known_good, start_worker, with_club }

with scenarios, Boards = TestBoards {}

fn runs_on(console: Str) -> List<Text> {
  Boards.runs.filter(run => run.0 == console).map(run => run.1)
}

test "each console is checked once, and a broken one after each rest until it passes" {
  with_club(() => {
    Boards.broken.add("a2")
    worker = start_worker("--silence 5s --rest 20s")
    wait(15s)
    expect runs_on("a2").size == 1 and worker.stderr().contains("a2: withdrawn")
    wait(25s)
    expect runs_on("a2").size == 2
    Boards.broken.clear()
    wait(1m)
    expect runs_on("a2").size == 3 and runs_on("a1") == [known_good]
  })
}

test "a slot with the wrong console in it is reported once, and left alone" {
  with_club(() => {
    write_file("consoles.json", club.list_of(["a1", "a2"]).replace("7002", "7003"))
    worker = start_worker()
    wait(30s)
    expect worker.stderr().count("a2: can't be reached") == 1
    expect Boards.runs == [("a1", known_good)]
  })
}

test "a second worker refuses to start" {
  with_club(() => {
    _ = start_worker()
    wait(1s)
    expect run_command(club.work) == CommandResult {
      exit_code: 1,
      stderr: "rack: another process is using the journal: busy\n",
    }
  })
}

table BadList | text: Str | complaint: Str {
  empty       | "[]"      | "no consoles are listed"
  twice       | `[{"name":"a","revision":"A","address":"x:1"},{"name":"a","revision":"A","address":"x:2"}]` | "console a is listed twice"
  no_port     | `[{"name":"a","revision":"A","address":"x"}]` | "has to be HOST:PORT"
  bad_name    | `[{"name":"a 1","revision":"A","address":"x:1"}]` | "ASCII letters"
}

test "a bad list of consoles is refused" {
  list = each(BadList.all)
  with_club(() => {
    write_file("consoles.json", list.text)
    result = run_command(club.work)
    expect result.exit_code == 1 and result.stderr.contains(list.complaint)
  })
}
