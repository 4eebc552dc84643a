// Short ways for tests to tell what happened on a rack.
import ./names { BuildName, Name }
import ./rack { Allowance, BuildId, ConsoleId, Event, Job, Outcome, Passes, Rack, Retest }

pub const a1 = ConsoleId(0)
pub const a2 = ConsoleId(1)
pub const a3 = ConsoleId(2)
pub const b1 = ConsoleId(3)

// Returns a rack with three consoles of revision A and one of B, all in service.
pub fn working_rack() -> Rack {
  var rack = Rack.new()
  consoles: List<(Name, Name)> = [("a1", "A"), ("a2", "A"), ("a3", "A"), ("b1", "B")]
  for id, (name, revision) in consoles {
    rack.apply(:added(name, revision))
    check(edit rack, ConsoleId(id), :passed)
  }

  rack
}

pub fn add_build(edit rack: Rack, allowance: Allowance = 10, passes: Passes = 1) -> BuildId {
  id = rack.builds.size
  rack.apply(Event.arrival(BuildName.of_image("ann", "comet", "version {id}"), allowance, passes))
  BuildId(id)
}

pub fn retest_event(rack: Rack, build: BuildId, passes: Passes, allowance: Allowance) -> Event {
  id = Name.of("retest-{rack.step}") else panic("that's a name")
  :retested(build, Retest { id, passes, allowance })
}

pub fn retest(edit rack: Rack, build: BuildId, passes: Passes = 1, allowance: Allowance = 1) {
  rack.apply(retest_event(rack, build, passes, allowance))
}

pub fn shelve_event(rack: Rack, build: BuildId) -> Event {
  :shelved(build, Name.of("shelving-{rack.step}") else panic("that's a name"))
}

pub fn shelve(edit rack: Rack, build: BuildId) { rack.apply(shelve_event(rack, build)) }

pub fn do_job(edit rack: Rack, console: ConsoleId, job: Job, outcome: Outcome) {
  rack.apply(:started(console, job))
  rack.apply(:finished(console, job, outcome))
}

// Runs the known good program, after a power cycle if the console needs one.
pub fn check(edit rack: Rack, console: ConsoleId, outcome: Outcome) {
  if rack.consoles[console].needs_power_cycle { do_job(edit rack, console, :power_cycle, :passed) }
  do_job(edit rack, console, :check, outcome)
}

// The build fails on the console, which then passes the known good program.
pub fn fail_on_good_console(edit rack: Rack, build: BuildId, console: ConsoleId) {
  do_job(edit rack, console, :run(build), :failed("oops"))
  check(edit rack, console, :passed)
}
