// All that the worker knows. It changes only by events, and uses no ports.
import ./names { Name }

pub type ConsoleId = index of Rack.consoles

// An event's place in the rack's history, counting from 1, with 0 for "never". The rules ask only
// what came after what, so they don't depend on a clock.
pub type Step = Size

pub table Standing | text: Str {
  in_service       | "in service"
  suspect          | "suspect"
  withdrawn        | "withdrawn"
  removed          | "removed"
}

// A check is a run of the known good program.
pub type Job = check | power_cycle

// How a job ended.
pub type Outcome =
  | passed
  | failed(reason: Text)  // The program said so itself.
  | hung(reason: Text)    // The program got stuck, while the slot's controller still answered.
  | lost(reason: Text)    // The load or the link went wrong, so the program's fate is unknown.
  | interrupted           // The worker died during the job.

// Whether the program ended by itself, which leaves the console ready for another.
pub fn Outcome.is_clean(self) -> Bool { self is :passed | :failed(_) }

pub data Unit {
  name: Name,
  revision: Name,
  // Nothing is known about a new console, so it begins with a power cycle and a check.
  standing: Standing = :suspect,
  needs_power_cycle: Bool = true,
  job: Job? = none,
  last_passed_check: Step = 0,
  last_withdrawal: Step = 0,
}

pub type Event =
  | added(name: Name, revision: Name)
  | removed(ConsoleId)
  | returned(ConsoleId)
  | started(ConsoleId, Job)
  | finished(ConsoleId, Job, Outcome)

pub type Rack { pub readonly consoles: List<Unit> = [], step: Step = 0 }

pub fn Rack.new() -> Rack { Rack {} }

pub fn Rack.find_console(self, name: Str) -> ConsoleId? {
  ConsoleId(try @consoles.find_where(console => console.name == name))
}

// Whether the event may happen next.
pub fn Rack.allows(self, event: Event) -> Bool {
  match event {
    :added(name, _) => @find_console(name) is none
    :removed(id) => @is_idle(id)
    :returned(id) => @consoles.get(Int(id))?.standing == :removed
    :started(id, job) => @is_idle(id) and @can_start(@consoles[id], job)
    :finished(id, job, _) => @consoles.get(Int(id))?.job == job
  }
}

fn Rack.is_idle(self, id: ConsoleId) -> Bool {
  @consoles.get(Int(id)) is some(console)
    and console.standing is not :removed
    and console.job is none
}

fn Rack.can_start(self, console: Unit, job: Job) -> Bool {
  match job {
    :power_cycle => console.needs_power_cycle
    :check => not console.needs_power_cycle
  }
}

pub fn Rack.apply(edit self, event: Event) {
  require @allows(event)

  @step += 1
  match event {
    :added(name, revision) => @consoles.push(Unit { name, revision })
    :removed(id) => {
      @consoles[id].withdraw(@step)
      @consoles[id].standing = :removed
    }
    :returned(id) => {
      @consoles[id].standing = :withdrawn
      @consoles[id].needs_power_cycle = true
    }
    :started(id, job) => @consoles[id].job = job
    :finished(id, job, outcome) => @consoles[id].finish(job, outcome, @step)
  }
}

fn Unit.finish(edit self, job: Job, outcome: Outcome, step: Step) {
  @job = none
  @needs_power_cycle = if job is :power_cycle {
    outcome is not :passed
  } else {
    not outcome.is_clean()
  }

  match (job, outcome) {
    (:check, :passed) => {
      @standing = :in_service
      @last_passed_check = step
    }
    (:power_cycle, :passed) | (_, :interrupted) => {}
    (:check | :power_cycle, _) => @withdraw(step)
  }
}

fn Unit.withdraw(edit self, step: Step) {
  @standing = :withdrawn
  @last_withdrawal = step
}
