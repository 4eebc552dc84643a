// A simulated club, with three consoles of revision A and one of B, for scenes to run the real main
// against. The consoles check the rules that can be seen from their side.
import json
import net
import tasks
import server/scenarios {
  CommandResult, HostProcess, main_host, read_file, run_command, start_command, write_file,
}
import ./bench/controller { Boards, Play }
import ./main
import ./names { BuildName, Name }

// This lets the helpers here read the boards that each test provides.
with Boards = TestBoards {}

const consoles: List<(Text, Text)> = [("a1", "A"), ("a2", "A"), ("a3", "A"), ("b1", "B")]
const first_port = 7001

pub const known_good = "known good"
pub const work = "work --consoles consoles.json --known-good known-good.rom"

pub shared type TestBoards {
  pub broken: Set<Text> = Set(),          // These hang whatever they run.
  pub wrecked: Set<Text> = Set(),         // So do these, until their power is cycled.
  pub garbled: Set<Text> = Set(),         // These say FAIL to everything, until they're cycled.
  pub unfit: Map<Text, Text> = Map(),     // These are wrecked by any program but the one given.
  pub lock_up_after: Duration = forever,  // Any console is wrecked by being idle for this long.
  pub last_used: Map<Text, MonotonicTime> = Map(),
  pub runs: List<(Text, Text)> = [],   // Each console and program that started.
  pub cycles: Map<Text, Int> = Map(),  // How often the power was cut after each program started.
  pub last_program: Map<Text, Text> = Map(),
  pub trusted: Set<Text> = Set(),
}

pub TestBoards is Boards {
  fn start(edit self, console: Str, revision: Str, image: [u8]) -> Play {
    program = image.utf8_lossy()
    now = Clock.monotonic()
    if @last_used.get(console) is some(used) and now - used > @lock_up_after {
      @wrecked.add(console)
    }

    @last_used[console] = now
    if @unfit.get(console) is some(only) and only != program { @wrecked.add(console) }

    is_stuck = @broken.has(console) or @wrecked.has(console)
    play = if is_stuck {
      Play.hangs
    } else if @garbled.has(console) {
      Play.fails("bad RAM")
    } else {
      controller.play_of(image, revision)
    }

    if program.lines().has("wreck the console") { @wrecked.add(console) }
    if program.lines().has("garble the console") { @garbled.add(console) }
    if program.lines().has("leave the console unfit") { @unfit[console] = program }
    @runs.push((console, program))
    @last_program[console] = program

    // A console gets a build only if it has passed the known good program since it last failed.
    expect program == known_good or @trusted.has(console)
    if play is :passes { @trusted.add(console) } else { @trusted.swap_remove(console) }
    play
  }

  fn cycle_power(edit self, console: Str) {
    @wrecked.swap_remove(console)
    @garbled.swap_remove(console)
    @unfit.swap_remove(console)
    @last_used[console] = Clock.monotonic()
    if @last_program.swap_remove(console) is some(program) { @cycles.increment(program) }
  }
}

// Returns a list of consoles for the worker, with just the named ones, in this order.
pub fn list_of(names: [Str]) -> Text { "[{names.map(entry_of).join(",")}]" }

fn entry_of(name: Str) -> Text {
  at = consoles.find_where(console => console.0 == name) else panic("the club has no {name}")
  address = "127.0.0.1:{first_port + at}"
  json.object().put("name", name).put("revision", consoles[at].1).put("address", address).finish()
}

// Replaces the list of consoles that the next worker will read.
pub fn write_list(list: Str) { write_file("consoles.json", list) }

pub fn list_consoles(names: [Str]) { write_list(list_of(names)) }

fn serve_consoles(switched_on_after: Duration) {
  if switched_on_after > 0s and tasks.sleep(switched_on_after) is not :woke { return }
  tasks.each_index(consoles.size, at => {
    port = net.Port.of(first_port + at) else panic("that's a port")
    listener = net.listen("127.0.0.1", port) catch e { panic("{e}") }
    controller.serve(listener, consoles[at].0, consoles[at].1)
  })
}

pub fn with_club(switched_on_after: Duration = 0s, scene: fn()) {
  listed = list_of(["a1", "a2", "a3", "b1"])
  scenarios.run(
    main.main,
    autostart: false,
    files: [("consoles.json", listed), ("known-good.rom", known_good)],
    beside: () => serve_consoles(switched_on_after),
    scene,
  )
}

pub fn start_worker(options: Str = "") -> HostProcess { start_command("{work} {options}") }

// Submits one of Ann's games.
pub fn submit(title: Name, program: Str, options: Str = "") -> BuildName {
  write_file(title, program)
  expect run_command("submit {options} ann {title} {title}").exit_code == 0
  BuildName.of_image("ann", title, program)
}

pub fn retest(name: BuildName, options: Str) {
  expect run_command("retest {name.text()} {options}")
    == CommandResult { stdout: "The report will be in {report_path(name)}\n" }
}

pub fn shelve(name: BuildName) {
  expect run_command("shelve {name.text()}")
    == CommandResult { stdout: "The report will be in {report_path(name)}\n" }
}

// Returns the files of the retests and shelvings that the worker has yet to take.
pub fn waiting_requests() -> List<Text> {
  main_host().edit_disk(disk => disk.files.keys()).filter(file => file.contains("retests"))
}

// Returns the programs that have started, on any console, in order.
pub fn all_runs() -> List<Text> { Boards.runs.map(run => run.1) }

pub fn runs_on(console: Str) -> List<Text> {
  Boards.runs.filter(run => run.0 == console).map(run => run.1)
}

pub fn count_runs(program: Str) -> Int { Boards.runs.count(run => run.1 == program) }

// Counts the times that the file has been read, whether whole or in pieces.
pub fn count_reads(file: Str) -> Int {
  opens = Disk.open.calls.filter(call => call.args.mode is :read)
  places = Fs.read.calls.map(call => call.args.at) + opens.map(call => call.args.at)
  places.count(at => at is :path(path) and path.display() == file)
}

pub fn stored_path(name: BuildName) -> Text { "data/builds/{name.text()}" }

pub fn report_path(name: BuildName) -> Text { "data/reports/ann/{name.title}.{name.digest}.txt" }

pub fn report_of(name: BuildName) -> Text {
  read_file(report_path(name)) else panic("{name.text()} has no report")
}

// Returns a build's row of the status, as in "0 of 10 passed (2/2) inconclusive (1/2)".
pub fn status_of(name: BuildName) -> Text {
  status = run_command("status").stdout
  rows = status.lines().filter_map(line => line.strip_prefix(name.text()))
  row = rows.first() else return "no row"
  row.words().list().join(" ")
}

// Returns the verdicts in a build's report, as in "A: blamed, B: passed".
pub fn verdicts_of(name: BuildName) -> Text {
  report = read_file(report_path(name)) else return "no report"
  report.lines()
    .filter_map(line => line.strip_prefix("Revision "))
    .map(line => line.cut('.').0)
    .join(", ")
}
