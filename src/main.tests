// These tests run the real main on a simulated machine.
import server/scenarios { CommandResult, read_file, run_command }

with scenarios

fn with_game(scene: fn()) {
  scenarios.run(main, autostart: false, files: [("game", "abc")], scene)
}

test "a submitted build waits in the inbox" {
  with_game(() => {
    expect run_command("submit ann comet game")
      == CommandResult { stdout: "The report will be in data/reports/ann/comet.ba7816bf8f01.txt\n" }
    expect read_file("data/inbox/ann.comet.ba7816bf8f01") == "abc"
  })
}

test "a bad name or a missing file is refused" {
  with_game(() => {
    expect run_command("submit ../ann comet game").exit_code == 2
    expect run_command("submit ann comet nothing")
      == CommandResult { exit_code: 1, stderr: "rack: \"nothing\": no such file or folder\n" }
  })
}
