// The rack that the worker's tasks share. Every event is on disk before anything acts on it, so a
// restart knows of each run that may have started.
import bytes
import error
import tasks
import server/wal
import ./folder { Folder }
import ./history
import ./names { BuildName, Name }
import ./rack {
  Allowance, BuildId, ConsoleId, Event, Job, Outcome, Passes, Rack, Retest, Step, GameConsole,
}
import ./reports
import ./schedule

const journal_name = "events"

// This is woken after each event.
pub const changed = tasks.Notify.new()

pub shared port Ledger = Keeper {
  accept,
  retest,
  shelve,
  lose_file,
  restore_file,
  held_builds,
  next_job,
  start,
  finish,
  console,
  build_name,
  build_count,
  describe_job,
  report,
  step,
}

pub unique type Keeper { rack: Rack, journal: wal.BlockingLog }

// The journal is never checkpointed, since every run in it is still evidence. It stays locked, so a
// second worker fails here.
pub fn open(folder: Folder) -> Keeper {
  var rack = Rack.new()
  journal = wal.open_blocking(folder.journal(), journal_name, record => replay(edit rack, record))
  Keeper { rack, journal }
}

// Returns the rack as the journal has it now, whether or not a worker is running. A busy journal
// isn't tried again, since this is for `status`, which only looks, and loses nothing by failing.
pub fn read(folder: Folder) -> Rack {
  read_once(folder) else fail error.other("no worker has used this data folder yet")
}

// This does try a busy journal again, so that no request is refused because a worker is starting.
pub fn has_build(folder: Folder, name: BuildName) -> Bool {
  read_until_not_busy(folder) is some(rack) and rack.find_build(name) is not none
}

fn read_until_not_busy(folder: Folder) -> Rack? {
  loop {
    return read_once(folder) catch e {
      if e.cause is :busy { continue }
      fail e
    }
  }
}

// Returns none if there's no journal. A worker that's starting moves the journal to its other file,
// which can make one read fail as busy.
fn read_once(folder: Folder) -> Rack? {
  var rack = Rack.new()
  wal.read(folder.journal(), journal_name, record => replay(edit rack, record)) catch e {
    if e.cause is :missing { return none }
    fail e
  }

  rack
}

claim every event: Event { bytes.try_decode<Event>(bytes.encode(event)) == event }

fn replay(edit rack: Rack, record: [u8]) -> Bool {
  claim result == (bytes.try_decode<Event>(record) is some(event) and (old rack).allows(event))
  claim if result and bytes.try_decode<Event>(record) is some(event) {
    rack.events == old rack.events + [event]
  }

  event = bytes.try_decode<Event>(record) else return false
  if not rack.allows(event) { return false }
  rack.apply(event)
  true
}

fn Keeper.record(edit self, event: Event) {
  claim @rack.events == if succeeds { old @rack.events + [event] } else { old @rack.events }
  claim before wal.BlockingLog.append(_, record) { record == bytes.encode(event) }
  claim if succeeds { wal.BlockingLog.append.calls.size == 1 }
  claim before Rack.apply(_, _) { wal.BlockingLog.append returned _ }

  // The journal could never be read again if it held an impossible event.
  if not @rack.allows(event) { panic("the rack doesn't allow this event") }

  @journal.append(bytes.encode(event)) catch e { fail error.with_context(e, "writing the journal") }

  @rack.apply(event)  // allow(slow-guard): at most, it looks through the consoles again
  changed.wake_all()
}

// A console's runs are evidence about the revision that it had, so that can't change once it has
// passed a check.
pub data RevisionChanged { console: Name, was: Name }

RevisionChanged is Shown {
  fn text(self) -> LogLine {
    "console {@console} was revision {@was}, and a different board needs a new name"
  }
}

// Ends the jobs that the last worker left, and makes these the rack's consoles. Returns their ids.
pub fn Keeper.line_up(edit self, consoles: [(Name, Name)]) -> List<ConsoleId> {
  // So no slot's runs are put down to another console.
  claim if succeeds {
    result.size == consoles.size
      and every at, id in result { @rack.find_console(consoles[at].0) == id }
  }

  // Nor to another revision than the one that the slot's console has to answer with.
  claim if succeeds
      and every at, entry in consoles { not consoles[..at].any(other => other.0 == entry.0) } {
    every at, id in result { @rack.consoles[id].revision == consoles[at].1 }
  }

  // A list is refused only for a console that has shown its revision by passing a check.
  claim if fails RevisionChanged(_) {
    any (name, revision) in consoles {
      (old @rack).find_console(name) is some(id)
        and (old @rack).consoles[id].revision != revision
        and history.has_passed_check(old @rack.events, id)
    }
  }

  check_revisions(@rack, consoles)
  for at, console in copy @rack.consoles {
    id = ConsoleId(at)
    @end_interrupted_job(id)
    is_listed = consoles.any(((name, _)) => name == console.name)
    if is_listed { @renew_chance(id) } else { @remove(id) }
  }

  consoles.map(((name, revision)) => @enlist(name, revision))
}

fn check_revisions(rack: Rack, consoles: [(Name, Name)]) {
  for (name, revision) in consoles {
    known = rack.consoles[rack.find_console(name) else continue]
    if known.revision != revision and known.has_passed_check() {
      fail RevisionChanged { console: name, was: known.revision }
    }
  }
}

fn Keeper.end_interrupted_job(edit self, id: ConsoleId) {
  if @rack.consoles[id].job is some(job) { @record(:finished(id, job, :interrupted)) }
}

// A console that's back on the list starts a whole new chance. So does one that was midway back,
// which may have locked up since the last worker cycled it.
fn Keeper.renew_chance(edit self, id: ConsoleId) {
  console = @rack.consoles[id]
  if console.standing is :removed or console.is_midway_back() { @record(:returned(id)) }
}

fn Keeper.remove(edit self, id: ConsoleId) {
  if @rack.consoles[id].standing is not :removed { @record(:removed(id)) }
}

fn Keeper.enlist(edit self, name: Name, revision: Name) -> ConsoleId {
  claim if succeeds {
    Int(result) < @rack.consoles.size
      and @rack.consoles[result].name == name
      and @rack.consoles[result].revision == revision
  }

  claim @rack.consoles.size >= old @rack.consoles.size
  claim every at, console in old @rack.consoles {
    @rack.consoles[at].name == console.name
      and (console.name == name or @rack.consoles[at].revision == console.revision)
  }

  claim if succeeds and (old @rack).find_console(name) is none {
    @rack.events == old @rack.events + [:added(name, revision)]
  }

  if @rack.find_console(name) is some(id) {
    if @rack.consoles[id].revision != revision { @record(:revised(id, revision)) }
    prove every at, console in old @rack.consoles {
      at == Int(id) or @rack.consoles[at].revision == console.revision
    }

    return id
  }

  @record(:added(name, revision))
  ConsoleId(@rack.consoles.size - 1)
}

// A build that's already known keeps its runs and its allowance, but may now need more passes.
fn Keeper.accept(edit self, name: BuildName, allowance: Allowance, passes: Passes)
    fails error.Error {
  claim if succeeds {
    @rack.find_build(name) is some(id)
      and @rack.builds[id].has_file
      and @rack.builds[id].passes_asked >= passes
  }

  claim if succeeds and (old @rack).find_build(name) is none {
    @rack.events == old @rack.events + [Event.arrival(name, allowance, passes)]
  }

  // Submitting a build again is no retest, so it adds no cycles, forgives no lost runs and leaves
  // it on the shelf.
  claim every at in (old @rack.events.size)..@rack.events.size {
    @rack.events[at] is not :retested(_, _)
  }

  id = @rack.find_build(name) else return @record(Event.arrival(name, allowance, passes))
  if passes > @rack.builds[id].passes_asked { @record(:resubmitted(id, passes)) }
  @restore_file(id)
}

pub type Receipt = taken | taken_before | no_such_build

fn Keeper.retest(edit self, name: BuildName, retest: Retest, max_allowance: Allowance) -> Receipt
    fails error.Error {
  claim if succeeds {
    match (old @rack).find_build(name) {
      none => result is :no_such_build and @rack.events == old @rack.events
      some(id) => if history.has_retest(old @rack.events, id, retest.id) {
        result is :taken_before and @rack.events == old @rack.events
      } else {
        granted = Retest { ..retest, allowance: min(retest.allowance, max_allowance) }
        result is :taken and @rack.events == old @rack.events + [:retested(id, granted)]
      }
    }
  }

  // Whatever is asked, no allowance is lowered, or raised past the worker's maximum.
  claim every id, build in old @rack.builds {
    build.allowance <= @rack.builds[id].allowance <= max(build.allowance, max_allowance)
  }

  id = @rack.find_build(name) else return :no_such_build
  if @rack.builds[id].retests.has(retest.id) { return :taken_before }
  @record(:retested(id, Retest { ..retest, allowance: min(retest.allowance, max_allowance) }))
  :taken
}

// This is recorded even if the build is already shelved, so that it can't be met again after a
// crash and undo a later retest.
fn Keeper.shelve(edit self, name: BuildName, shelving: Name) -> Receipt fails error.Error {
  claim if succeeds {
    match (old @rack).find_build(name) {
      none => result is :no_such_build and @rack.events == old @rack.events
      some(id) => if (old @rack.events).has(:shelved(id, shelving)) {
        result is :taken_before and @rack.events == old @rack.events
      } else {
        result is :taken and @rack.events == old @rack.events + [:shelved(id, shelving)]
      }
    }
  }

  id = @rack.find_build(name) else return :no_such_build
  if @rack.builds[id].shelvings.has(shelving) { return :taken_before }
  @record(:shelved(id, shelving))
  :taken
}

// Holds the build back. Returns false if it already was, as when another console has just tried it.
fn Keeper.lose_file(edit self, id: BuildId) -> Bool fails error.Error {
  // So this costs no build a power cycle, and changes no verdict.
  claim if succeeds {
    @rack.events == if result { old @rack.events + [:file_lost(id)] } else { old @rack.events }
  }

  if not @rack.builds[id].has_file { return false }
  @record(:file_lost(id))
  true
}

fn Keeper.restore_file(edit self, id: BuildId) fails error.Error {
  if not @rack.builds[id].has_file { @record(:file_restored(id)) }
}

fn Keeper.held_builds(self) -> List<BuildId> {
  var held = List<BuildId>()
  for id: BuildId, build in @rack.builds {
    if not build.has_file { held.push(id) }
  }

  held
}

fn Keeper.next_job(self, id: ConsoleId) -> Job? { schedule.next_job(@rack, id) }

// Returns false if this is no longer the console's next job, as when another console has taken it.
fn Keeper.start(edit self, id: ConsoleId, job: Job) -> Bool fails error.Error {
  claim if succeeds {
    result == (schedule.next_job(old @rack, id) == job)
      and @rack.events
        == if result { old @rack.events + [:started(id, job)] } else { old @rack.events }
  }

  // Every new start keeps to today's rules.
  claim if succeeds and result { (old @rack).can_start(id, job) }
  claim if succeeds and result and job is :run(build) {
    schedule.is_fair_trial(old @rack, id, build)
  }

  if @next_job(id) != job { return false }
  @record(:started(id, job))
  true
}

fn Keeper.finish(edit self, id: ConsoleId, job: Job, outcome: Outcome) fails error.Error {
  claim if succeeds {
    @rack.events == old @rack.events + [:finished(id, job, outcome)]
  }

  @record(:finished(id, job, outcome))
}

fn Keeper.console(self, id: ConsoleId) -> GameConsole { @rack.consoles[id] }

fn Keeper.build_name(self, id: BuildId) -> BuildName {
  claim @rack.find_build(result) == id

  @rack.builds[id].name
}

fn Keeper.build_count(self) -> Size { @rack.builds.size }

fn Keeper.describe_job(self, job: Job) -> Text { reports.describe_job(@rack, job) }

fn Keeper.report(self, id: BuildId) -> Text { reports.for_author(@rack, id) }

fn Keeper.step(self) -> Step { @rack.step }
