// Chooses each console's next job.
part schedule_proofs

import ./history
import ./rack { BuildId, ConsoleId, Job, Rack }
import ./verdicts { has_its_passes, is_of_revision }

// A console may pass its checks and still be unable to load some build, such as a large one. It
// mustn't use up that build's whole allowance.
const max_losses_on_one_console = 2

// Returns none if the console is busy, or there's nothing for it to do.
pub fn next_job(rack: Rack, id: ConsoleId) -> Job? {
  claim if result is some(job) { rack.allows(:started(id, job)) }
  claim (result == :power_cycle)
    == (history.is_idle(rack.events, id) and not history.is_ready(rack.events, id))
  claim if not is_free(rack, id) { (result == :check) == history.is_ready(rack.events, id) }

  // Whatever got a console withdrawn, the next thing that's tried is a power cycle.
  claim if history.latest(rack.events, id) is some(event) and history.is_withdrawal(event, id) {
    result == :power_cycle or history.is_removed(rack.events, id)
  }

  // No build is crosschecked on a console that may already have been stuck.
  claim if result is some(:run(build)) { is_fair_trial(rack, id, build) }

  // A free console gets the first in line of the builds that are due, or a check if that needs one.
  // It's left idle if none is due, and only then.
  claim if result is some(:run(build)) { is_free(rack, id) and is_due(rack, id, build) }
  claim if is_free(rack, id) and result is not none {
    any build: BuildId { is_due(rack, id, build) }
  }

  claim every build: BuildId {
    if is_free(rack, id) and is_due(rack, id, build) { serves_first(rack, id, result, build) }
  }

  console = rack.consoles[id]
  if console.job is not none or console.standing is :removed { return none }
  if console.needs_power_cycle { return :power_cycle }
  if console.standing is not :in_service { return :check }

  build = try first_in_line(rack, id)
  if needs_check_before(rack, id, build) { :check } else { :run(build) }
}

// A console can get stuck with no sign of it, from a game that passes or from being idle. The power
// cycle after a hang would hide that, so a crosscheck needs a check that comes before it.
fn needs_check_before(rack: Rack, id: ConsoleId, build: BuildId) -> Bool {
  claim result == not is_fair_trial(rack, id, build)

  console = rack.consoles[id]
  runs = rack.builds[build].runs
  prove every run in runs {
    verdicts.weigh(rack, run).is_standing_failure()
      == history.failure_stands(rack.events, run.ended - 1, build, run.console)
  }

  prove every run in runs {
    (console.last_passed_check > run.ended and console.has_run_no_build_but(build))
      == history.is_fresh_for(rack.events, run.ended - 1, build, id)
  }

  runs.any(run => {
    run.console != id
      and verdicts.weigh(rack, run).is_standing_failure()
      and rack.consoles[run.console].revision == console.revision
      and not (console.last_passed_check > run.ended and console.has_run_no_build_but(build))
  })
}

// The fewest passes go first, so a long test can't hold up a newcomer. The oldest wins a tie.
fn first_in_line(rack: Rack, id: ConsoleId) -> BuildId? {
  claim if result is some(first) { is_due(rack, id, first) }
  claim every build: BuildId {
    if is_due(rack, id, build) {
      result is some(first) and goes_no_later(rack, id, first, build)
    }
  }

  revision = rack.consoles[id].revision
  var first: BuildId? = none, fewest = 0
  for build: BuildId, _ in rack.builds {
    invariant if first is some(leader) {
      Int(leader) < Int(build)
        and is_due(rack, id, leader)
        and fewest == verdicts.passes_on(rack, leader, revision)
        and fewest > 0
    }

    invariant every earlier: BuildId {
      if Int(earlier) < Int(build) and is_due(rack, id, earlier) {
        first is some(leader) and goes_no_later(rack, id, leader, earlier)
      }
    }

    if not (needs_run(rack, build, revision) and suits(rack, build, id)) { continue }
    passes = verdicts.count_passes(rack, build, revision)
    if passes == 0 { return build }
    if first is none or passes < fewest {
      first = build
      fewest = passes
    }
  }

  first
}

// Whether another run on this revision could change the verdict, and may start now.
pub fn needs_run(rack: Rack, build: BuildId, revision: Str) -> Bool {
  rack.builds[build].has_file
    and not rack.builds[build].is_shelved
    and rack.builds[build].has_cycle_to_spare()
    and lacks_evidence(rack, build, revision)
    and not is_running(rack, build, revision)
}

// The passes that were asked end the testing on a revision, and so do failures on two consoles,
// until one is reopened.
pub fn lacks_evidence(rack: Rack, build: BuildId, revision: Str) -> Bool {
  claim result
    == not (has_its_passes(rack, build, revision) or has_failed_on_two(rack, build, revision))

  if not verdicts.is_short_of_passes(rack, build, revision) { return false }
  runs = rack.builds[build].runs
  proof failures_match_runs(rack, build)

  var failed_on: ConsoleId? = none
  for at, run in runs {
    invariant if failed_on is some(console) {
      is_of_revision(rack, console, revision) and has_failed_on(rack, build, console)
    }

    invariant every earlier in runs[..at] {
      if is_of_revision(rack, earlier.console, revision) {
        failed_on == earlier.console or not verdicts.weigh(rack, earlier).is_standing_failure()
      }
    }

    if rack.consoles[run.console].revision != revision { continue }
    if not verdicts.weigh(rack, run).is_standing_failure() { continue }
    if failed_on is some(other) and other != run.console { return false }
    failed_on = run.console
  }

  true
}

pub fn is_running(rack: Rack, build: BuildId, revision: Str) -> Bool {
  claim result == is_being_run(rack, build, revision)

  rack.consoles.any(console => console.job == :run(build) and console.revision == revision)
}

// Whether this console has anything to add about the build.
pub fn suits(rack: Rack, build: BuildId, console: ConsoleId) -> Bool {
  claim result
    == (not has_failed_on(rack, build, console) and history.losses(rack.events, build, console) < 2)

  runs = rack.builds[build].runs
  proof failures_match_runs(rack, build)
  not runs.any(run => run.console == console and verdicts.weigh(rack, run).is_standing_failure())
    and rack.builds[build].losses_on(console) < max_losses_on_one_console
}
