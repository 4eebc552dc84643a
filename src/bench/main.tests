import server/scenarios { start_command, wait, write }

fn send(connection: Str, text: Str) -> Text {
  write(connection, text, 1s).map(reply => reply.bytes().utf8_lossy()).join("")
}

fn with_bench(options: Str, scene: fn()) {
  scenarios.run(main, autostart: false, () => {
    _ = start_command("a1 A --listen 127.0.0.1:8090 {options}")
    wait(1s)
    expect send("first", "") == "CONSOLE a1 A\n"
    scene()
  })
}

const progress = "RUNNING\nPROGRESS 1\nPROGRESS 2\nPROGRESS 3\n"

test "a program does what its script says for this revision" with scenarios {
  with_bench("", () => {
    expect send("first", "LOAD 9\nfail on B").starts_with("LOADED ")
    expect send("first", "RUN\n") == "{progress}PASS\n"
    expect send("first", "LOAD 9\nfail on ARUN\n").ends_with("FAIL the sprites are wrong\n")
  })
}

test "a console that hangs stays stuck until its power is cycled" with scenarios {
  with_bench("--flaky 100", () => {
    expect send("first", "RUN\n") == progress
    expect send("first", "PING\n") == "PONG\n"
    expect send("second", "LOAD 0\n") == "CONSOLE a1 A\nSTUCK\n"
    expect send("second", "CYCLE\nLOAD 0\n") == "READY\nLOADED 00000000\n"
  })
}
