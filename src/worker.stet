// The worker has a task for each console, and one each for the intake, the reports and the builds
// that are held back. They share only the ledger, and the locks for reading a build's file.
import tasks
import ./build_intake
import ./folder { Folder }
import ./holds
import ./inbox { Inbox }
import ./intake { Intake }
import ./ledger { Ledger }
import ./link { Link, Slot, TimeLimits }
import ./logging { log }
import ./publisher { Publisher }
import ./rack { Allowance, BuildId, ConsoleId, Job, Outcome, Rack }
import ./readers { Readers }
import ./request_intake
import ./requests { RequestQueue }

const redial_delay = 5s

pub data Setup {
  folder: Folder,
  slots: List<Slot>,
  known_good: List<u8>,
  limits: TimeLimits,
  allowance: Allowance,
  max_allowance: Allowance,
  rest: Duration,  // how long a withdrawn console waits for its next chance
}

// Works until it's canceled, or until the journal can't be written. Either way, the jobs that have
// started are finished first.
pub fn run(setup: Setup) {
  // Nothing gets around the claims of these functions.
  claim never uses Link.run except [do_job]
  claim never uses Link.cycle_power except [do_job]
  claim never uses Ledger.finish except [do_job, withdraw_if_suspect]
  claim never uses Rack.apply except [ledger.Keeper.record, ledger.replay]
  claim never uses Inbox.remove except [build_intake.take_build]
  claim never uses RequestQueue.remove except [request_intake.take_request]

  var keeper = ledger.open(setup.folder)
  ids = keeper.line_up(setup.slots.map(slot => (slot.name, slot.revision)))
  with Ledger = take keeper, Readers = readers.Locks.new() {
    // This comes first, so that no newer build takes the place of one that has been mended.
    holds.look_at_start(setup.folder)

    // So does this, or a build that was shelved while no worker was running could get a run.
    var intake = Intake.new(setup.folder, setup.allowance, setup.max_allowance)
    intake.catch_up()

    var publisher = Publisher.new(setup.folder)
    _ = tasks.all(
      () => {
        publisher.keep_up()
        log("stopping, once the running jobs have ended")
      },
      () => tasks.each_index(ids.size, at => tend(setup, setup.slots[at], ids[at])),
      () => (copy intake).watch(),  // Only the first task may change what it captures.
      () => holds.watch(setup.folder),
    )

    // The last jobs may have ended after the cancel.
    _ = tasks.uncanceled(forever, () => publisher.publish_all())
  }
}

fn tend(setup: Setup, slot: Slot, id: ConsoleId) {
  while ledger.changed.wait_until(forever, () => Ledger.next_job(id) is not none) {
    // The job is chosen only now, so that a slot that can't be reached never holds up a build.
    var connection = reach(setup, slot, id) else return
    job = Ledger.next_job(id) else continue
    last_withdrawal = Ledger.console(id).last_withdrawal

    // A cancel would lose the run, and cost its build a power cycle.
    tasks.uncanceled(forever, () => do_job(setup, slot, edit connection, id, job))
    _ = take connection  // This closes it.

    // A console rests for failing a job, and not just for being withdrawn. So nothing comes between
    // its next power cycle and its check, which matters to one that locks up when it's idle.
    if Ledger.console(id).last_withdrawal != last_withdrawal {
      log_about(slot, "withdrawn, with another chance in {setup.rest}")
      _ = tasks.sleep(setup.rest)
    }
  }
}

// Keeps trying, and returns none only if the task is canceled. That a slot can't be reached says
// nothing against a console that's in service.
fn reach(setup: Setup, slot: Slot, id: ConsoleId) -> Link? {
  patience_ends = Clock.monotonic() + setup.rest
  var has_complained = false
  while not tasks.is_canceled() {
    connection = link.open(slot, setup.limits) catch e {
      if tasks.is_canceled() { break }
      if not has_complained { log_about(slot, "can't be reached: {e.reason}") }
      has_complained = true
      if Clock.monotonic() >= patience_ends { withdraw_if_suspect(slot, id) }
      _ = tasks.sleep(redial_delay)
      continue
    }

    if has_complained { log_about(slot, "reached again") }
    if not tasks.is_canceled() { return connection }
  }

  none
}

// A suspect that can never be checked would leave its failures open for good. So its check, or the
// power cycle before that, is recorded as lost.
fn withdraw_if_suspect(slot: Slot, id: ConsoleId) {
  claim before Ledger.finish(console, _, outcome) { console == id and outcome is :lost(_) }

  if Ledger.console(id).standing is not :suspect { return }
  if Ledger.next_job(id) is some(job) and Ledger.start(id, job) {
    Ledger.finish(id, job, :lost("the slot can't be reached"))
    log_about(slot, "withdrawn until it can be reached and checked")
  }
}

spec fn is_program_of(job: Job, image: [u8], known_good: [u8]) -> Bool {
  match job {
    :power_cycle => false
    :check => image == known_good
    :run(build) => any Ledger.build_name(id) returned name { id == build and name.matches(image) }
  }
}

fn do_job(setup: Setup, slot: Slot, edit connection: Link, id: ConsoleId, job: Job) {
  // Nothing is done to the console until that's in the journal, and then only that job, once.
  claim before Link.run(_, image) {
    Ledger.start(id: id, job: job) returned true and is_program_of(job, image, setup.known_good)
  }

  claim before Link.cycle_power(_) {
    Ledger.start(id: id, job: job) returned true and job is :power_cycle
  }

  claim Link.run.calls.size + Link.cycle_power.calls.size <= 1

  // What's recorded is how that job ended, and no job is left without an ending.
  claim before Ledger.finish(console, ended, outcome) {
    console == id
      and ended == job
      and (Link.run returned outcome or Link.cycle_power returned outcome)
  }

  claim if succeeds {
    after Ledger.start returned true { Ledger.finish returned _ }
  }

  // Only the journal can stop a console's work, and never a build's file.
  claim if fails {
    Ledger.start failed _ or Ledger.finish failed _ or Ledger.lose_file failed _
  }

  outcome = match job {
    :power_cycle => if Ledger.start(id, job) { connection.cycle_power() } else { return }
    :check => if Ledger.start(id, job) { connection.run(setup.known_good) } else { return }
    :run(build) => connection.run(start_run(setup.folder, slot, id, build) else return)
  }

  Ledger.finish(id, job, outcome)
  log_about(slot, "{Ledger.describe_job(job)} {outcome.text()}")
}

// Reads the build's file, records the start of its run, and returns its bytes. Returns none if the
// run doesn't start, as when another console has taken it.
fn start_run(folder: Folder, slot: Slot, id: ConsoleId, build: BuildId) -> List<u8>? {
  // The lock covers the start too, so the next console to get it knows whether it need read at all.
  _lock = readers.lock(build) else return none
  if Ledger.next_job(id) != :run(build) { return none }
  image = folder.read_stored(Ledger.build_name(build)) catch e {
    if Ledger.lose_file(build) { log_about(slot, e.reason) }
    return none
  }

  if Ledger.start(id, :run(build)) { image } else { none }
}

fn log_about(slot: Slot, news: Str) { log("{slot.name}: {news}") }
