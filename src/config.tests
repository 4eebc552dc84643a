// The list of consoles: which lists are refused, and what a restart makes of a changed one.
import fake_net
import server/scenarios { kill, run_command, wait }
import ./bench/controller { Boards }
import ./club {
  TestBoards, known_good, list_consoles, runs_on, start_worker, submit, verdicts_of, with_club,
  write_list,
}

with scenarios, Boards = TestBoards {}

table BadList | text: Str | complaint: Str {
  empty       | "[]"      | "no consoles are listed"
  twice       | `[{"name":"a","revision":"A","address":"x:1"},{"name":"a","revision":"A","address":"x:2"}]` | "console a is listed twice"
  one_slot    | `[{"name":"a","revision":"A","address":"x:1"},{"name":"b","revision":"A","address":"X:1"}]` | "a and b have the same address"
  no_port     | `[{"name":"a","revision":"A","address":"x"}]` | "has to be HOST:PORT"
  bad_name    | `[{"name":"a 1","revision":"A","address":"x:1"}]` | "ASCII letters"
}

test "a bad list of consoles is refused" {
  list = each(BadList.all)
  with_club(() => {
    write_list(list.text)
    result = run_command(club.work)
    expect result.exit_code == 1 and result.stderr.contains(list.complaint)
  })
}

const hosts = [
  ("shelf", "10.0.0.1"),
  ("shelf.club.example", "10.0.0.1 2001:db8::1"),
  ("cupboard", "10.0.0.2"),
]

table Spelling | address: system.Setting   | slot: Int {
  short_name   | "shelf:7001"              | 1
  full_name    | "shelf.club.example:7001" | 1
  number       | "10.0.0.1:7001"           | 1
  other_port   | "shelf:7002"              | 2
  other_host   | "cupboard:7001"           | 3
  unknown      | "attic:7001"              | 4
  in_capitals  | "ATTIC:7001"              | 4
  also_unknown | "cellar:7001"             | 5
}

test "a list is refused exactly when two of its addresses lead to one slot"
    with Dns = fake_net.new_lookup(hosts) {
  one = each(Spelling.all)
  other = each(Spelling.all)
  entries = [
    Entry { name: "a1", revision: "A", address: one.address },
    Entry { name: "a2", revision: "A", address: other.address },
  ]

  if one.slot == other.slot {
    expect to_slots(entries) fails error.Error { .. }
  } else {
    expect to_slots(entries).size == 2
  }
}

test "two names for one slot are refused before either can cut off the other's jobs" {
  with_club(() => {
    list = club.list_of(["a1", "a2"]).replace("127.0.0.1:7002", "localhost:7001")
    write_list(list)
    worker = start_worker()
    expect worker.wait_for_exit(30s) == 1 and Boards.runs.is_empty()
    expect worker.stderr() == "rack: consoles a1 and a2 have the same address\n"
  })
}

test "consoles on different hosts may use the same port" {
  with_club(() => {
    write_list(club.list_of(["a1", "a2"]).replace("1:7002", "2:7001"))
    worker = start_worker()
    wait(5s)
    expect worker.exit_code() is none and runs_on("a1") == [known_good]
  })
}

fn restart_with(list: Str) {
  kill()
  write_list(list)
  _ = start_worker()
  wait(5s)
}

test "a withdrawn console is checked at a restart, even if it needs a power cycle first" {
  with_club(() => {
    list_consoles(["a2"])
    bad = submit("bad", "fail on A")
    _ = start_worker()
    wait(5s)
    restart_with(club.list_of(["a1", "a2"]))
    expect verdicts_of(bad) == "A: blamed"

    restart_with(club.list_of(["a1"]))
    expect verdicts_of(bad) == "A: inconclusive"

    // The order of the list doesn't say which console is which.
    restart_with(club.list_of(["a2", "a1"]))
    expect runs_on("a2")
      == [known_good, "fail on A", known_good, known_good, "fail on A", known_good]
    expect verdicts_of(bad) == "A: blamed"
  })
}

test "a worker that's told of a changed revision says so, and doesn't start" {
  with_club(() => {
    restart_with(club.list_of(["a1"]))
    kill()
    write_list(club.list_of(["a1"]).replace(`"A"`, `"B"`))
    result = run_command(club.work)
    expect result.exit_code == 1 and result.stderr.contains("console a1 was revision A")
  })
}

test "a mistyped revision leaves the reports once it's corrected, or its console is renamed" {
  mistaken_name = each("b1", "bl")
  with_club(() => {
    list = club.list_of(["a1", "b1"])
    build = submit("comet", "fine")
    restart_with(list.replace(`"B"`, `"Bb"`).replace("b1", mistaken_name))
    expect verdicts_of(build) == "A: passed, Bb: inconclusive"

    restart_with(list)
    expect verdicts_of(build) == "A: passed, B: passed"
    expect run_command("status").stdout.contains("POWER CYCLES  A       B\n")
  })
}
