// A slow model of the rack, which reads the spec's rules straight off a list of events. It's for
// the consoles of `stories.working_rack`. Keep it apart from history.stet, so that no slip is in
// both.
import ./rack { BuildId, ConsoleId, Event, Job, Rack }
import ./stories { a1, a2, a3, b1 }

fn withdraws(event: Event, console: ConsoleId) -> Bool {
  match event {
    :removed(id) => id == console
    :finished(id, :check | :power_cycle, :failed(_) | :hung(_) | :lost(_)) => id == console
    else => false
  }
}

pub fn passes_asked(events: [Event], build: BuildId) -> Int {
  arrivals = events.filter(event => event is :arrived(_, _) | :arrived_asking(_, _, _))
  var asked = if arrivals[Int(build)] is :arrived_asking(_, _, passes) { Int(passes) } else { 1 }
  for event in events {
    if event is :resubmitted(id, passes) and id == build { asked = max(asked, passes) }
    if event is :retested(id, taken) and id == build { asked = max(asked, taken.passes) }
  }

  asked
}

pub fn allowance_of(events: [Event], build: BuildId) -> Int {
  var allowances = List<Int>()
  for event in events {
    if event is :arrived(_, given) | :arrived_asking(_, given, _) { allowances.push(given) }
    if event is :retested(id, taken) {
      allowances[Int(id)] = max(allowances[Int(id)], taken.allowance)
    }
  }

  allowances[Int(build)]
}

pub fn is_shelved(events: [Event], build: BuildId) -> Bool {
  since = events.find_last_where(event => event is :retested(id, _) and id == build) else 0
  events[since..].any(event => event is :shelved(id, _) and id == build)
}

pub fn count_passes(events: [Event], build: BuildId, consoles: [ConsoleId]) -> Int {
  consoles.sum(console => events.count(event => event == :finished(console, :run(build), :passed)))
}

pub fn verdict(events: [Event], build: BuildId, consoles: [ConsoleId]) -> Str {
  var witnesses = Set<ConsoleId>(), has_failed = false
  for at, event in events {
    :finished(console, job, outcome) = event else continue
    if job != :run(build) or not consoles.has(console) { continue }
    later = events[at..]
    if outcome is :failed(_) | :hung(_) and not later.any(next => withdraws(next, console)) {
      has_failed = true
      if later.has(:finished(console, :check, :passed)) { witnesses.add(console) }
    }
  }

  if witnesses.size >= 2 { return "blamed" }
  has_passed = count_passes(events, build, consoles) >= passes_asked(events, build)
  if has_passed and not has_failed { "passed" } else { "inconclusive" }
}

// Counts the power cycles that come next after a run of the build on some console.
pub fn count_cycles(events: [Event], build: BuildId) -> Int {
  var last_job = Map<ConsoleId, Job>(), cycles = 0
  for event in events {
    if event is :removed(console) { last_job.swap_remove(console) }
    :started(console, job) = event else continue
    if job is :power_cycle and last_job.get(console) == :run(build) { cycles += 1 }
    last_job[console] = job
  }

  cycles
}

// Counts the runs of the build after which the console was cycled or withdrawn, before it had
// passed any program again.
pub fn count_upsets(events: [Event], build: BuildId) -> Int {
  var in_doubt = Set<ConsoleId>(), upsets = 0
  for event in events {
    for console in [a1, a2, a3, b1] {
      if event == :started(console, :run(build)) { in_doubt.add(console) }
      is_upset = event == :started(console, :power_cycle) or withdraws(event, console)
      if is_upset and in_doubt.has(console) { upsets += 1 }
      has_passed = event is :finished(id, :check | :run(_), :passed) and id == console
      if is_upset or has_passed { in_doubt.swap_remove(console) }
    }
  }

  upsets
}

// Counts the runs of the build that didn't end by themselves, and the FAILs after which the console
// was removed, or didn't pass its check.
pub fn count_charges(events: [Event], build: BuildId) -> Int {
  var charges = 0
  for at, event in events {
    :finished(console, job, outcome) = event else continue
    if job != :run(build) or outcome is :passed { continue }
    sequel = events[at + 1..].first_where(later => {
      later is :finished(id, _, _) | :removed(id) and id == console
    })

    if outcome is :failed(_) and sequel is none | some(:finished(_, :check, :passed)) { continue }
    charges += 1
  }

  charges
}

// The build that a free console should take next.
fn next_build(rack: Rack, events: [Event], console: ConsoleId) -> BuildId? {
  peers: List<ConsoleId> = if console == b1 { [b1] } else { [a1, a2, a3] }
  var due = List<BuildId>()
  for id: BuildId, build in rack.builds {
    failed_on = peers.filter(peer => failure_stands(events, id, peer))
    if count_passes(events, id, peers) < passes_asked(events, id)
        and not is_shelved(events, id)
        and failed_on.size < 2
        and not failed_on.has(console)
        and count_losses(events, id, console) < 2
        and build.has_cycle_to_spare()
        and not peers.any(peer => rack.consoles[peer].job == :run(id)) {
      due.push(id)
    }
  }

  due.min_by(id => (count_passes(events, id, peers), Int(id)))
}

// The next job of a console that's idle and in service.
pub fn next_job(rack: Rack, events: [Event], console: ConsoleId) -> Job? {
  latest = events.last_where(event => event is :finished(id, _, _) and id == console)
  if latest is some(:finished(_, _, :interrupted)) { return :power_cycle }
  build = try next_build(rack, events, console)
  if may_start(events, build, console) { :run(build) } else { :check }
}

// The run is no crosscheck, or the console has passed the known good program since the failure, and
// has run no other build since that check.
pub fn may_start(events: [Event], build: BuildId, console: ConsoleId) -> Bool {
  if console == b1 { return true }
  checked = events.find_last_where(event => event == :finished(console, :check, :passed)) else 0
  has_run_another = events[checked..].any(event => {
    event is :started(on, :run(id)) and on == console and id != build
  })

  [a1, a2, a3].all(peer => {
    peer == console
      or not failure_stands(events, build, peer)
      or not (has_run_another or failure_stands(events[checked..], build, peer))
  })
}

fn failure_stands(events: [Event], build: BuildId, console: ConsoleId) -> Bool {
  since = events.find_last_where(event => withdraws(event, console)) else 0
  events[since..].any(event => {
    event is :finished(on, :run(id), :failed(_) | :hung(_)) and on == console and id == build
  })
}

fn count_losses(events: [Event], build: BuildId, console: ConsoleId) -> Int {
  since = events.find_last_where(event => event is :retested(id, _) and id == build) else 0
  events[since..].count(event => event == :finished(console, :run(build), :lost("no link")))
}
