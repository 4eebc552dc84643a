// A simulated club, with three consoles of revision A and one of B, for scenes to run the real main
// against. The consoles check the rules that can be seen from their side.
import json
import net
import tasks
import server/scenarios { HostProcess, start_command }
import ./bench/controller { Boards, Play }
import ./main

const consoles: List<(Text, Text)> = [("a1", "A"), ("a2", "A"), ("a3", "A"), ("b1", "B")]
const first_port = 7001

pub const known_good = "known good"
pub const work = "work --consoles consoles.json --known-good good"

pub shared type TestBoards {
  pub broken: Set<Text> = Set(),      // These hang whatever they run.
  pub runs: List<(Text, Text)> = [],  // Each console and program that started.
}

pub TestBoards is Boards {
  fn start(edit self, console: Str, revision: Str, image: [u8]) -> Play {
    @runs.push((console, image.utf8_lossy()))
    if @broken.has(console) { :hangs } else { controller.play_of(image, revision) }
  }

  fn cycle_power(edit self, _console: Str) {}
}

// Returns a list of consoles for the worker, with just the named ones.
pub fn list_of(names: [Str]) -> Text {
  var entries = List<Text>()
  for at, (name, revision) in consoles {
    if not names.has(name) { continue }
    address = "127.0.0.1:{first_port + at}"
    entries.push(
      json.object().put("name", name).put("revision", revision).put("address", address).finish()
    )
  }

  "[{entries.join(",")}]"
}

fn serve_consoles() {
  tasks.each_index(consoles.size, at => {
    port = net.Port.of(first_port + at) else panic("that's a port")
    listener = net.listen("127.0.0.1", port) catch e { panic("{e}") }
    controller.serve(listener, consoles[at].0, consoles[at].1)
  })
}

pub fn with_club(scene: fn()) {
  listed = list_of(["a1", "a2", "a3", "b1"])
  scenarios.run(
    main.main,
    autostart: false,
    files: [("consoles.json", listed), ("good", known_good)],
    beside: serve_consoles,
    scene,
  )
}

pub fn start_worker(options: Str = "") -> HostProcess { start_command("{work} {options}") }
