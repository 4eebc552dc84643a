// These tests run the real main on a simulated machine.
import server/scenarios { CommandResult, main_host, read_file, run_command, write_file }

with scenarios

fn with_game(scene: fn()) {
  scenarios.run(main, autostart: false, files: [("game", "abc")], scene)
}

test "a submitted build waits in the inbox" {
  with_game(() => {
    expect run_command("submit ann comet game")
      == CommandResult { stdout: "The report will be in data/reports/ann/comet.ba7816bf8f01.txt\n" }
    expect read_file("data/inbox/ann.comet.ba7816bf8f01") == "abc"
  })
}

test "a bad name or a missing file is refused" {
  with_game(() => {
    expect run_command("submit ../ann comet game").exit_code == 2
    expect run_command("submit ann comet nothing")
      == CommandResult { exit_code: 1, stderr: "rack: \"nothing\": no such file or folder\n" }
  })
}

const limit = 67_108_864

fn list_disk() -> List<Text> {
  main_host().edit_disk(disk => disk.files.keys() + disk.folders.keys())
}

fn expect_refusal(command: Str, complaint: Str) {
  before = list_disk()
  expect run_command(command) == CommandResult { exit_code: 1, stderr: "rack: {complaint}\n" }
  expect list_disk() == before
}

test "an empty file is refused, and the smallest build isn't" {
  with_game(() => {
    write_file("comet.rom", "")
    expect_refusal("submit ann comet comet.rom", `"comet.rom": it's empty`)

    write_file("one.rom", "\n")
    expect run_command("submit ann comet one.rom")
      == CommandResult { stdout: "The report will be in data/reports/ann/comet.01ba4719c80b.txt\n" }
  })
}

test "an empty file leaves nothing in the folder that --data names" {
  with_game(() => {
    write_file("out/maze.rom", "")
    expect_refusal("--data club submit bo maze out/maze.rom", `"out/maze.rom": it's empty`)

    write_file("maze.rom", "hang on A\n")
    expect run_command("--data club submit bo maze maze.rom")
      == CommandResult { stdout: "The report will be in club/reports/bo/maze.44c7023e0bae.txt\n" }
    expect list_disk().has("club/inbox/bo.maze.44c7023e0bae")
  })
}

test "a build or a known good program is refused if it's empty or over 64 MiB" {
  command = each("submit ann comet game", "work --consoles consoles.json --known-good game")
  (size, complaint) = each(
    (0, "it's empty"),
    (limit + 1, "it's too large, as the limit is 64 MiB (67,108,864 bytes)"),
  )
  with_game(() => {
    write_file("consoles.json", `[{"name": "a1", "revision": "A", "address": "127.0.0.1:1"}]`)
    write_file("game", List.filled(size, u8('x')))
    expect_refusal(command, "\"game\": {complaint}")
    expect_refusal("status", "no worker has used this data folder yet")
  })
}

fn expect_misuse(command: Str, options: [Str]) {
  before = list_disk()
  result = run_command(command)
  expect result.exit_code == 2 and result.stdout == "" and list_disk() == before
  expect options.all(option => result.stderr.contains(option))
}

test "a title may have 64 characters, and its build belongs to its author alone" {
  with_game(() => {
    title = "Star_maze-{"x".repeat(54)}"
    write_file("maze.rom", "level 3\n")
    expect run_command("submit cy {title} maze.rom") == CommandResult {
      stdout: "The report will be in data/reports/cy/{title}.52b97144c63e.txt\n",
    }

    expect_misuse("submit cy {title}x maze.rom", ["64"])
    expect_refusal("shelve di.{title}.52b97144c63e", "\"di.{title}.52b97144c63e\": no such build")
    expect_refusal("submit cy maze gone.rom", `"gone.rom": no such file or folder`)
  })
}

test "a submission may ask for 1 to 100 passes" {
  with_game(() => {
    write_file("comet.rom", "hang on A\n")
    expect_misuse("submit --passes {each(0, -1, 101)} ann comet comet.rom", ["--passes"])
    expect run_command("submit --passes {each(1, 5, 100)} ann comet comet.rom")
      == CommandResult { stdout: "The report will be in data/reports/ann/comet.44c7023e0bae.txt\n" }
  })
}

test "a build in the inbox can be retested, and no other" {
  with_game(() => {
    write_file("comet.rom", "hang on A\n")
    submitted = run_command("submit --passes 5 ann comet comet.rom")
    expect run_command("retest ann.comet.44c7023e0bae --passes 100 --allowance 50") == submitted

    write_file("data/inbox/ann.stray.44c7023e0bae", "hang on")
    unknown = each("ann.comet.000000000000", "ann.stray.44c7023e0bae", "ann.comet", "../game")
    expect_refusal("retest {unknown} --passes 2", "\"{unknown}\": no such build")
  })
}

test "a retest needs a number that's in range" {
  with_game(() => {
    expect run_command("submit ann comet game").exit_code == 0
    retest = "retest ann.comet.{each("ba7816bf8f01", "000000000000")}"
    expect_misuse(retest, ["--passes", "--allowance"])
    for passes in [0, 101] { expect_misuse("{retest} --passes {passes}", ["--passes"]) }
    expect_misuse("{retest} --passes 2 --allowance 0", ["--allowance"])
    expect_misuse("work --consoles c --known-good game --max-allowance 0", ["--max-allowance"])
  })
}

test "a retest keeps to the folder that --data names" {
  with_game(() => {
    expect_refusal(
      "retest ann.comet.44c7023e0bae --allowance 12",
      `"ann.comet.44c7023e0bae": no such build`,
    )

    write_file("maze.rom", "level 2\n")
    line = CommandResult { stdout: "The report will be in club/reports/bo/maze.04d0ef58d049.txt\n" }
    expect run_command("--data club submit bo maze maze.rom") == line
    expect run_command("--data club retest bo.maze.04d0ef58d049 --passes 1") == line
    expect_refusal(
      "retest bo.maze.04d0ef58d049 --passes 1",
      `"bo.maze.04d0ef58d049": no such build`,
    )
  })
}

test "a build in the inbox can be shelved, twice, and then retested, and no other can" {
  with_game(() => {
    write_file("comet.rom", "hang on A\n")
    line = CommandResult {
      stdout: "The report will be in data/reports/ann/comet.44c7023e0bae.txt\n",
    }

    expect run_command("submit --passes 20 ann comet comet.rom") == line
    for _ in 0..2 { expect run_command("shelve ann.comet.44c7023e0bae") == line }
    expect run_command("retest ann.comet.44c7023e0bae --passes 1") == line
    expect_misuse("shelve", ["BUILD"])

    write_file("data/inbox/ann.stray.44c7023e0bae", "hang on")
    unknown = each("ann.comet.000000000000", "ann.stray.44c7023e0bae", "ann.comet", "../game")
    expect_refusal("shelve {unknown}", "\"{unknown}\": no such build")
  })
}

test "a stray file in the inbox is no build, until the build is submitted over it" {
  with_game(() => {
    write_file("data/inbox/comet.final.iso", "not a build\n")
    expect_refusal("shelve comet.final.iso", `"comet.final.iso": no such build`)

    retest = "retest ann.comet.44c7023e0bae --passes 2"
    write_file("data/inbox/ann.comet.44c7023e0bae", "hang on B\n")
    expect_refusal(retest, `"ann.comet.44c7023e0bae": no such build`)

    write_file("comet.rom", "hang on A\n")
    line = CommandResult {
      stdout: "The report will be in data/reports/ann/comet.44c7023e0bae.txt\n",
    }

    expect run_command("submit ann comet comet.rom") == line and run_command(retest) == line
  })
}

test "a shelving keeps to the folder that --data names" {
  with_game(() => {
    write_file("maze.rom", "level 2\n")
    line = CommandResult { stdout: "The report will be in club/reports/bo/maze.04d0ef58d049.txt\n" }
    expect run_command("--data club submit bo maze maze.rom") == line
    expect_refusal("shelve bo.maze.04d0ef58d049", `"bo.maze.04d0ef58d049": no such build`)
    expect run_command("--data club shelve bo.maze.04d0ef58d049") == line
  })
}

fn entry(name: Str, address: Str) -> Text {
  "\{\"name\": \"{name}\", \"revision\": \"A\", \"address\": \"{address}\"}"
}

test "a worker that refuses its list of consoles says why, and writes nothing" {
  first = entry("a1", "127.0.0.1:1")
  (entries, complaint): (Text, Str) = each(
    ("", "no consoles are listed"),
    ("{first}, {entry("a1", "127.0.0.1:2")}", "console a1 is listed twice"),
    ("{first}, {entry("a2", "127.0.0.1:1")}", "consoles a1 and a2 have the same address"),
    (entry("a1", "127.0.0.1"), "the address of console a1 has to be HOST:PORT"),
  )
  with_game(() => {
    write_file("consoles.json", "[{entries}]\n")
    write_file("good.rom", "known good\n")
    expect_refusal("work --consoles consoles.json --known-good good.rom", complaint)
  })
}
