// rack [--data FOLDER] COMMAND
//
// Reads the command line, and hands each command to the module that carries it out.
import cli
import error
import io
import settings
import sockets
import system
import ./config
import ./folder { Folder }
import ./inbox { Inbox, Submission }
import ./ledger
import ./link { TimeLimits }
import ./names { BuildName, Name }
import ./rack { Allowance, Passes, Retest }
import ./reports
import ./requests { Request, RequestQueue, Wish }
import ./worker

const max_program_mib = 64
const max_program_bytes = max_program_mib << 20

// Tests game builds on a rack of unreliable consoles.
data Options {
  data: cli.File?,  // where the rack keeps its files (./data by default)
  command: Command,
}

type Command =
  | work(WorkOptions)  // run the rack, until Ctrl-C or SIGTERM
  | submit(author: Name, title: Name, file: cli.File, SubmitOptions)  // hand in a build
  | retest(build: Text, RetestOptions)  // ask for more passes or power cycles
  | shelve(build: Text)  // end a build's testing, until it's retested
  | status  // list the consoles and the verdicts

data WorkOptions {
  consoles: cli.File,             // a JSON list of each console's name, revision and address
  known_good: cli.File,           // the program that every healthy console passes
  allowance: Allowance = 10,      // how many power cycles each new build may cost
  max_allowance: Allowance = 30,  // the highest allowance that a retest can give
  silence: Wait = 30s,            // how long a program may go without progress
  run_limit: Wait = 10m,          // how long a program may run
  answer_limit: Wait = 1m,        // how long a controller may take to load, boot or answer
  rest: Wait = 10m,               // how long a withdrawn console waits for each new check
}

data SubmitOptions {
  passes: Passes = 1,  // how many passes it needs on each revision
}

data RetestOptions {
  passes: Passes?,        // how many passes it needs on each revision, in all
  allowance: Allowance?,  // how many power cycles it may cost, in all
} where passes is not none or allowance is not none, "give --passes, --allowance or both"

type Wait = Duration where it > 0s, "has to be more than zero"

Options is cli.Cli { data as "--data FOLDER", command as "COMMAND" }
WorkOptions is cli.Cli
SubmitOptions is cli.Cli
RetestOptions is cli.Cli

// No program gets into the rack if it's empty, or over 64 MiB.
claim before Inbox.submit(_, _, image) { 1 <= image.size <= 67_108_864 }
claim before worker.run(setup) { 1 <= setup.known_good.size <= 67_108_864 }

// Reads a new build, or the known good program. Builds that were accepted earlier have no limits.
fn read_program(file: Path) -> List<u8> {
  image = io.read(file, max_bytes: max_program_bytes) catch e {
    if e.reason is not :too_large { fail e }
    limit = "{max_program_mib} MiB ({max_program_bytes.with_commas()} bytes)"
    fail error.other("{e}, as the limit is {system.unquoted_line(limit)}")
  }

  if image.is_empty() { fail error.other("{file}: it's empty") }
  image
}

fn read_consoles() -> List<config.Entry> {
  settings.load(() => {
    :work(given) = cli.given<Options>().command else panic("only `work` reads the consoles")
    settings.read_json<List<config.Entry>>(given.consoles.path())
  })
}

fn work(folder: Folder, options: WorkOptions) {
  setup = worker.Setup {
    folder,
    slots: config.to_slots(read_consoles()),
    known_good: read_program(options.known_good.path()),
    limits: TimeLimits {
      answer: options.answer_limit,
      silence: options.silence,
      run: options.run_limit,
    },
    allowance: options.allowance,
    max_allowance: options.max_allowance,
    rest: options.rest,
  }

  // Each job has time limits of its own, and a second Ctrl-C doesn't wait for them.
  _ = sockets.until_signal([:int, :term, :hup], forever, () => worker.run(setup))
}

fn submit(folder: Folder, author: Name, title: Name, file: Path, passes: Passes) {
  image = read_program(file)
  name = BuildName.of_image(author, title, image)
  Inbox.of(folder).submit(Submission { build: name, passes }, image)
  announce_report(folder, name)
}

fn retest(folder: Folder, build: Str, options: RetestOptions) {
  claim if succeeds { RequestQueue.add returned _ }

  // Every build has at least 1 of each, so asking for that changes nothing.
  passes = options.passes else 1
  allowance = options.allowance else 1
  ask(folder, build, :retest(Retest { id: requests.new_id(), passes, allowance }))
}

// Even a shelved build is asked for again, since a retest of it may be waiting.
fn shelve(folder: Folder, build: Str) {
  claim if succeeds { RequestQueue.add returned _ }

  ask(folder, build, :shelve(requests.new_id()))
}

fn ask(folder: Folder, build: Str, wish: Wish) {
  claim if succeeds {
    any RequestQueue.add(_, request) returned _ { request.wish == wish }
  }

  // A build is in the journal before it leaves the inbox, so this order can't miss one on its way.
  name = BuildName.parse(build) else fail no_such_build(build)
  is_submitted = Inbox.of(folder).has_build(name) or ledger.has_build(folder, name)
  if not is_submitted { fail no_such_build(build) }

  queue = RequestQueue.of(folder)
  queue.add(Request { build: name, wish, turn: queue.next_turn(name) })
  announce_report(folder, name)
}

fn no_such_build(build: Str) -> error.Error { error.other("{build}: no such build") }

fn announce_report(folder: Folder, name: BuildName) {
  Console.print("The report will be in {folder.report(name).display()}")
}

fn run(options: Options) {
  folder = Folder { top: options.data?.path() else "data" }
  match options.command {
    :work(given) => work(folder, given)
    :submit(author, title, file, given) => submit(folder, author, title, file.path(), given.passes)
    :retest(build, given) => retest(folder, build, given)
    :shelve(build) => shelve(folder, build)
    :status => io.write_stdout(reports.overview(ledger.read(folder)))
  }
}

pub fn main() -> u8 {
  options = cli.read<Options>("rack") catch e { return cli.report(e) }
  run(options) catch e { return io.report(1, "rack: {e}") }
  0
}
