// What it means for a build to be due a run, and what follows from that. None of this is built.
part of schedule

// A failure that has been reopened doesn't count here.
spec fn has_failed_on(rack: Rack, build: BuildId, console: ConsoleId) -> Bool {
  any at in 0..rack.events.size { history.failure_stands(rack.events, at, build, console) }
}

spec fn has_failed_on_two(rack: Rack, build: BuildId, revision: Str) -> Bool {
  any one: ConsoleId, other: ConsoleId {
    one != other
      and is_of_revision(rack, one, revision)
      and is_of_revision(rack, other, revision)
      and has_failed_on(rack, build, one)
      and has_failed_on(rack, build, other)
  }
}

spec fn is_being_run(rack: Rack, build: BuildId, revision: Str) -> Bool {
  any console in rack.consoles { console.revision == revision and console.job == :run(build) }
}

// Nothing stands in the way of running the build on this console, if the console is free.
spec fn can_take(rack: Rack, console: ConsoleId, build: BuildId) -> Bool {
  Int(console) < rack.consoles.size
    and Int(build) < rack.builds.size
    and not history.is_file_lost(rack.events, build)
    and not history.is_shelved(rack.events, build)
    and history.unclean_runs(rack.events, build) + history.uncleared_fails(rack.events, build)
      < rack.builds[build].allowance
    and not has_failed_on(rack, build, console)
    and history.losses(rack.events, build, console) < 2
    and not is_being_run(rack, build, rack.consoles[console].revision)
}

spec fn is_due(rack: Rack, console: ConsoleId, build: BuildId) -> Bool {
  can_take(rack, console, build)
    and not has_its_passes(rack, build, rack.consoles[console].revision)
    and not has_failed_on_two(rack, build, rack.consoles[console].revision)
}

// The first build has fewer passes on the console's revision, or as many and is no younger.
spec fn goes_no_later(rack: Rack, console: ConsoleId, first: BuildId, other: BuildId) -> Bool {
  revision = rack.consoles[console].revision
  lead = verdicts.passes_on(rack, other, revision) - verdicts.passes_on(rack, first, revision)
  lead > 0 or (lead == 0 and first <= other)
}

spec fn is_free(rack: Rack, console: ConsoleId) -> Bool {
  history.is_ready(rack.events, console) and history.is_trusted(rack.events, console)
}

// A run of the build here would be no crosscheck, or else nothing else has had the chance to upset
// the console since it proved good, which was after the failure that's in question.
pub spec fn is_fair_trial(rack: Rack, console: ConsoleId, build: BuildId) -> Bool {
  every other: ConsoleId, at: Int {
    if other != console
        and is_of_revision(rack, other, rack.consoles[console].revision)
        and history.failure_stands(rack.events, at, build, other) {
      history.is_fresh_for(rack.events, at, build, console)
    }
  }
}

// The job is for a build that's due and goes no later than this one. It's that build's run, or else
// the check without which the run wouldn't be fair.
spec fn serves_first(rack: Rack, console: ConsoleId, job: Job?, build: BuildId) -> Bool {
  any first: BuildId {
    is_due(rack, console, first)
      and goes_no_later(rack, console, first, build)
      and job == if is_fair_trial(rack, console, first) { Job.run(first) } else { Job.check }
  }
}

// The consoles that a build has failed on can be read off its runs.
proof fn failures_match_runs(rack: Rack, build: BuildId) {
  require Int(build) < rack.builds.size
  claim every run in rack.builds[build].runs {
    if verdicts.weigh(rack, run).is_standing_failure() { has_failed_on(rack, build, run.console) }
  }

  claim every console: ConsoleId {
    if has_failed_on(rack, build, console) {
      any run in rack.builds[build].runs {
        run.console == console and verdicts.weigh(rack, run).is_standing_failure()
      }
    }
  }
}

// The rack never sits on a build that it could settle. That includes one whose failure has been
// reopened, even on the console that it failed on, once that's back in service.
pub proof fn open_verdict_gets_a_run(rack: Rack, console: ConsoleId, build: BuildId) {
  require is_free(rack, console), can_take(rack, console, build)
  require verdicts.judge(rack, build, rack.consoles[console].revision) is :inconclusive

  // It isn't waiting for a check. Nor has it both failed and got its passes, where the testing
  // stops.
  require every other: ConsoleId {
    if is_of_revision(rack, other, rack.consoles[console].revision)
        and has_failed_on(rack, build, other) {
      history.is_witness(rack.events, build, other)
    }
  }

  require not has_its_passes(rack, build, rack.consoles[console].revision)

  claim if next_job(rack, console) returns job { serves_first(rack, console, job, build) }
}
