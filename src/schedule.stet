// Chooses each console's next job.
import ./rack { BuildId, ConsoleId, Job, Rack }
import ./verdicts

// A console may pass its checks and still be unable to load some build, such as a large one. It
// mustn't use up that build's whole allowance.
const max_losses_on_one_console = 2

// Returns none if the console is busy, or there's nothing for it to do.
pub fn next_job(rack: Rack, id: ConsoleId) -> Job? {
  claim if result is some(job) { rack.allows(:started(id, job)) }

  console = rack.consoles[id]
  if console.job is not none or console.standing is :removed { return none }
  if console.needs_power_cycle { return :power_cycle }
  if console.standing is not :in_service { return :check }

  // The oldest build goes first, so a crosscheck or a reopened failure comes before new work.
  for build: BuildId, _ in rack.builds {
    if needs_run(rack, build, console.revision) and suits(rack, build, id) { return :run(build) }
  }

  none
}

// Whether another run on this revision could change the verdict, and may start now.
pub fn needs_run(rack: Rack, build: BuildId, revision: Str) -> Bool {
  rack.builds[build].has_file
    and rack.builds[build].has_cycle_to_spare()
    and lacks_evidence(rack, build, revision)
    and not is_running(rack, build, revision)
}

// One pass ends the testing on a revision, and so do two failures, unless one is reopened.
pub fn lacks_evidence(rack: Rack, build: BuildId, revision: Str) -> Bool {
  var failures = 0
  for run in rack.builds[build].runs {
    if rack.consoles[run.console].revision != revision { continue }
    evidence = verdicts.weigh(rack, run)
    if evidence is :pass { return false }
    if evidence.is_standing_failure() { failures += 1 }
  }

  failures < 2
}

pub fn is_running(rack: Rack, build: BuildId, revision: Str) -> Bool {
  rack.consoles.any(console => console.job == :run(build) and console.revision == revision)
}

// Whether this console has anything to add about the build.
pub fn suits(rack: Rack, build: BuildId, console: ConsoleId) -> Bool {
  runs = rack.builds[build].runs.filter(run => run.console == console)
  not runs.any(run => verdicts.weigh(rack, run).is_standing_failure())
    and runs.count(run => run.outcome is :lost(_)) < max_losses_on_one_console
}
