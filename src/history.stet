// The spec's terms, defined on a plain list of events. Only claims use these, and they share no
// code with the rack or the verdicts.
import ./names { Name }
import ./rack { BuildId, ConsoleId, Event, Job }

// Builds and consoles are numbered in the order of these events.
pub spec fn arrivals(events: [Event]) -> [Event] {
  events.filter(event => event is :arrived(_, _) | :arrived_asking(_, _, _))
}

pub spec fn additions(events: [Event]) -> [Event] { events.filter(event => event is :added(_, _)) }

// The allowance that the build arrived with, or the highest that a retest has given it.
pub spec fn allowance(events: [Event], build: BuildId) -> Int {
  event = events.last() else return 0
  earlier = events[..events.size - 1]
  match event {
    :arrived(_, given) | :arrived_asking(_, given, _) if arrivals(earlier).size == Int(build) =>
      given
    :retested(id, retest) if id == build => max(allowance(earlier, build), retest.allowance)
    else => allowance(earlier, build)
  }
}

// The most passes that were asked at the build's arrival, or since.
pub spec fn passes_asked(events: [Event], build: BuildId) -> Int {
  event = events.last() else return 0
  earlier = events[..events.size - 1]
  is_next = arrivals(earlier).size == Int(build)
  match event {
    :arrived(_, _) if is_next => 1
    :arrived_asking(_, _, asked) if is_next => asked
    :resubmitted(id, asked) if id == build => max(passes_asked(earlier, build), asked)
    :retested(id, retest) if id == build => max(passes_asked(earlier, build), retest.passes)
    else => passes_asked(earlier, build)
  }
}

pub spec fn has_retest(events: [Event], build: BuildId, retest: Name) -> Bool {
  any event in events {
    event is :retested(id, taken) and id == build and taken.id == retest
  }
}

// The build has been shelved, and hasn't been retested since.
pub spec fn is_shelved(events: [Event], build: BuildId) -> Bool {
  claim if result {
    any earlier in events { earlier is :shelved(id, _) and id == build }
  }

  event = events.last() else return false
  match event {
    :shelved(id, _) if id == build => true
    :retested(id, _) if id == build => false
    else => is_shelved(events[..events.size - 1], build)
  }
}

// The revision that the console was added with, or the latest correction of that.
pub spec fn revision(events: [Event], console: ConsoleId) -> Name? {
  event = events.last() else return none
  earlier = events[..events.size - 1]
  match event {
    :added(_, given) if additions(earlier).size == Int(console) => given
    :revised(id, given) if id == console => given
    else => revision(earlier, console)
  }
}

pub spec fn is_passed_check(event: Event, console: ConsoleId) -> Bool {
  event is :finished(id, :check, :passed) and id == console
}

pub spec fn has_passed_check(events: [Event], console: ConsoleId) -> Bool {
  any event in events { is_passed_check(event, console) }
}

pub spec fn is_withdrawal(event: Event, console: ConsoleId) -> Bool {
  match event {
    :removed(id) => id == console
    :finished(id, :check | :power_cycle, :failed(_) | :hung(_) | :lost(_)) => id == console
    else => false
  }
}

pub spec fn casts_doubt(event: Event, console: ConsoleId) -> Bool {
  is_withdrawal(event, console)
    or (event is :finished(id, :run(_), outcome) and id == console and outcome is not :passed)
}

// The console has passed the known good program, and nothing has gone wrong on it since.
pub spec fn is_trusted(events: [Event], console: ConsoleId) -> Bool {
  any checked in 0..events.size {
    is_passed_check(events[checked], console)
      and every later in checked..events.size { not casts_doubt(events[later], console) }
  }
}

spec fn is_about(event: Event, console: ConsoleId) -> Bool {
  match event {
    :removed(id) | :returned(id) | :started(id, _) | :finished(id, _, _) => id == console
    else => false
  }
}

// The latest thing that happened to the console since it was added.
pub spec fn latest(events: [Event], console: ConsoleId) -> Event? {
  claim if result is some(event) { events.has(event) and is_about(event, console) }

  event = events.last() else return none
  if is_about(event, console) { event } else { latest(events[..events.size - 1], console) }
}

pub spec fn current_job(events: [Event], console: ConsoleId) -> Job? {
  if latest(events, console) is some(:started(_, job)) { job } else { none }
}

pub spec fn is_removed(events: [Event], console: ConsoleId) -> Bool {
  latest(events, console) is some(:removed(_))
}

pub spec fn is_idle(events: [Event], console: ConsoleId) -> Bool {
  current_job(events, console) is none and not is_removed(events, console)
}

// The console has just booted, or passed its last program, or that was a build which said FAIL.
pub spec fn is_ready(events: [Event], console: ConsoleId) -> Bool {
  latest(events, console) is some(:finished(_, _, :passed) | :finished(_, :run(_), :failed(_)))
}

pub spec fn has_just_booted(events: [Event], console: ConsoleId) -> Bool {
  latest(events, console) is some(:finished(_, :power_cycle, :passed))
}

pub spec fn check_said_fail(events: [Event], console: ConsoleId) -> Bool {
  latest(events, console) is some(:finished(_, :check, :failed(_)))
}

// A console does one job at a time. It's cycled only if it needs that, and gets a build only if
// it's trusted. Its first passed check fixes its revision. No request is taken twice, and no
// shelved build is started.
pub spec fn may_follow(events: [Event], event: Event) -> Bool {
  match event {
    :started(id, :power_cycle) => is_idle(events, id) and not is_ready(events, id)
    :started(id, :check) => is_ready(events, id) or check_said_fail(events, id)
    :started(id, :run(build)) =>
      is_ready(events, id) and is_trusted(events, id) and not is_shelved(events, build)
    :finished(id, job, _) => current_job(events, id) == job
    :removed(id) => is_idle(events, id)
    :returned(id) =>
      is_removed(events, id) or (has_just_booted(events, id) and not is_trusted(events, id))
    :revised(id, _) => not has_passed_check(events, id)
    :retested(id, retest) => not has_retest(events, id, retest.id)
    :shelved(_, _) => not events.has(event)
    :arrived(_, _) | :arrived_asking(_, _, _) | :resubmitted(_, _) => true
    :added(_, _) | :file_lost(_) | :file_restored(_) => true
  }
}

pub spec fn is_orderly(events: [Event]) -> Bool {
  event = events.last() else return true
  earlier = events[..events.size - 1]
  may_follow(earlier, event) and is_orderly(earlier)
}

// The console of each of the build's passes.
pub spec fn passes(events: [Event], build: BuildId) -> [ConsoleId] {
  claim result.is_empty() or has_run(events, build)

  event = events.last() else return []
  earlier = passes(events[..events.size - 1], build)
  if event is :finished(on, :run(id), :passed) and id == build { earlier + [on] } else { earlier }
}

// The build failed on the console at this position, and the console hasn't been withdrawn since.
pub spec fn failure_stands(events: [Event], at: Int, build: BuildId, console: ConsoleId) -> Bool {
  0 <= at < events.size
    and events[at] is :finished(on, :run(id), :failed(_) | :hung(_))
    and on == console
    and id == build
    and every later in at..events.size { not is_withdrawal(events[later], console) }
}

// The build failed on the console, which then passed the known good program, and hasn't been
// withdrawn since that failure.
pub spec fn is_witness(events: [Event], build: BuildId, console: ConsoleId) -> Bool {
  any failed in 0..events.size {
    failure_stands(events, failed, build, console)
      and any checked in failed..events.size { is_passed_check(events[checked], console) }
  }
}

pub spec fn starts_another_build(event: Event, build: BuildId, console: ConsoleId) -> Bool {
  event is :started(on, :run(id)) and on == console and id != build
}

// The console has passed the known good program since the event at this position, and has run no
// other build since that check.
pub spec fn is_fresh_for(events: [Event], at: Int, build: BuildId, console: ConsoleId) -> Bool {
  0 <= at and any checked in at..events.size {
    is_passed_check(events[checked], console) and every later in checked..events.size {
      not starts_another_build(events[later], build, console)
    }
  }
}

// How many of the build's runs the console has lost, as by a bad load, since its latest retest.
pub spec fn losses(events: [Event], build: BuildId, console: ConsoleId) -> Int {
  claim result == 0 or has_run(events, build)

  event = events.last() else return 0
  if event is :retested(id, _) and id == build { return 0 }
  is_loss = event is :finished(on, :run(id), :lost(_)) and on == console and id == build
  losses(events[..events.size - 1], build, console) + Int(is_loss)
}

pub spec fn is_file_lost(events: [Event], build: BuildId) -> Bool {
  claim if result { events.has(:file_lost(build)) }

  event = events.last() else return false
  event == :file_lost(build)
    or (event != :file_restored(build) and is_file_lost(events[..events.size - 1], build))
}

pub spec fn is_start(event: Event, build: BuildId) -> Bool {
  event is :started(_, :run(id)) and id == build
}

pub spec fn is_clean_end(event: Event, build: BuildId) -> Bool {
  event is :finished(_, :run(id), :passed | :failed(_)) and id == build
}

// The runs that have left a console in need of a power cycle, or still may.
pub spec fn unclean_runs(events: [Event], build: BuildId) -> Int {
  events.count(event => is_start(event, build)) - events.count(event => is_clean_end(event, build))
}

spec fn has_run(events: [Event], build: BuildId) -> Bool {
  any event in events { event is :finished(_, :run(id), _) and id == build }
}

// The build that the console's latest finished job was a run of, if that ended with a FAIL and the
// console hasn't been removed since.
pub spec fn just_failed(events: [Event], console: ConsoleId) -> BuildId? {
  claim if result is some(build) { has_run(events, build) }
  claim if result is not none {
    any event in events { is_about(event, console) }
  }

  match try events.last() {
    :finished(id, :run(build), :failed(_)) if id == console => build
    :finished(id, _, _) | :removed(id) if id == console => none
    else => just_failed(events[..events.size - 1], console)
  }
}

// The runs that ended with a FAIL, but for those whose console passed its very next check.
pub spec fn uncleared_fails(events: [Event], build: BuildId) -> Int {
  claim result == 0 or has_run(events, build)

  event = events.last() else return 0
  earlier = events[..events.size - 1]
  says_fail = event is :finished(_, :run(id), :failed(_)) and id == build
  clears = event is :finished(console, :check, :passed) and just_failed(earlier, console) == build
  uncleared_fails(earlier, build) + Int(says_fail) - Int(clears)
}

// The event names only consoles and builds that exist.
pub spec fn is_in_range(event: Event, consoles: Int, builds: Int) -> Bool {
  match event {
    :arrived(_, _) | :arrived_asking(_, _, _) | :added(_, _) => true
    :file_lost(build) | :file_restored(build) => Int(build) < builds
    :resubmitted(build, _) | :retested(build, _) | :shelved(build, _) => Int(build) < builds
    :removed(id) | :returned(id) | :revised(id, _) => Int(id) < consoles
    :started(id, job) | :finished(id, job, _) => Int(id) < consoles
      and if job is :run(build) { Int(build) < builds } else { true }
  }
}
