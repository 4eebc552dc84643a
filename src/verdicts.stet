// Decides whether a failure belongs to the build or to the machine. A verdict is never stored, but
// worked out from the runs, so a withdrawal reopens failures without having to visit them.
import ./history
import ./rack { BuildId, ConsoleId, Event, Rack, Run }

// What a run says about its build, as things stand.
pub type Evidence =
  | pass
  | unchecked_failure  // Its console hasn't passed the known good program since.
  | confirmed_failure
  | reopened_failure  // Its console has been withdrawn since.
  | nothing           // The run was lost or interrupted.

pub type Verdict = passed | blamed(ConsoleId, ConsoleId) | inconclusive

pub fn Verdict.word(self) -> Str {
  match self {
    :passed => "passed"
    :blamed(_, _) => "blamed"
    :inconclusive => "inconclusive"
  }
}

pub fn Evidence.is_standing_failure(self) -> Bool {
  self is :unchecked_failure | :confirmed_failure
}

pub fn weigh(rack: Rack, run: Run) -> Evidence {
  console = rack.consoles[run.console]
  match run.outcome {
    :passed => :pass
    :lost(_) | :interrupted => :nothing
    :failed(_) | :hung(_) => if console.last_withdrawal > run.ended {
      :reopened_failure
    } else if console.last_passed_check > run.ended {
      :confirmed_failure
    } else {
      :unchecked_failure
    }
  }
}

pub fn runs_on(rack: Rack, build: BuildId, revision: Str) -> List<Run> {
  rack.builds[build].runs.filter(run => rack.consoles[run.console].revision == revision)
}

pub spec fn is_of_revision(rack: Rack, console: ConsoleId, revision: Str) -> Bool {
  Int(console) < rack.consoles.size and rack.consoles[console].revision == revision
}

spec fn can_blame(
  rack: Rack,
  build: BuildId,
  revision: Str,
  one: ConsoleId,
  other: ConsoleId,
) -> Bool {
  one != other
    and is_of_revision(rack, one, revision)
    and is_of_revision(rack, other, revision)
    and history.is_witness(rack.events, build, one)
    and history.is_witness(rack.events, build, other)
}

pub spec fn passes_on(rack: Rack, build: BuildId, revision: Str) -> Int {
  history.passes(rack.events, build).count(console => is_of_revision(rack, console, revision))
}

pub spec fn has_its_passes(rack: Rack, build: BuildId, revision: Str) -> Bool {
  passes_on(rack, build, revision) >= history.passes_asked(rack.events, build)
}

pub fn count_passes(rack: Rack, build: BuildId, revision: Str) -> Int {
  claim result == passes_on(rack, build, revision)

  rack.builds[build].runs.count(run => {
    run.outcome is :passed and rack.consoles[run.console].revision == revision
  })
}

pub fn is_short_of_passes(rack: Rack, build: BuildId, revision: Str) -> Bool {
  claim result == not has_its_passes(rack, build, revision)

  count_passes(rack, build, revision) < rack.builds[build].passes_asked
}

spec fn has_standing_failure(rack: Rack, build: BuildId, revision: Str) -> Bool {
  any console: ConsoleId, at: Int {
    is_of_revision(rack, console, revision)
      and history.failure_stands(rack.events, at, build, console)
  }
}

// A build's witnesses are the consoles of its confirmed failures.
proof fn witnesses_are_confirmed(rack: Rack, build: BuildId) {
  require Int(build) < rack.builds.size
  claim every run in rack.builds[build].runs {
    if weigh(rack, run) is :confirmed_failure {
      history.is_witness(rack.events, build, run.console)
    }
  }

  claim every console: ConsoleId {
    if history.is_witness(rack.events, build, console) {
      any run in rack.builds[build].runs {
        run.console == console and weigh(rack, run) is :confirmed_failure
      }
    }
  }
}

pub fn judge(rack: Rack, build: BuildId, revision: Str) -> Verdict {
  // A build is blamed when, and only when, two consoles of the revision are witnesses against it.
  claim if result is :blamed(one, other) { can_blame(rack, build, revision, one, other) }
  claim every one: ConsoleId, other: ConsoleId {
    if can_blame(rack, build, revision, one, other) { result is :blamed(_, _) }
  }

  claim (result is :passed)
    == (has_its_passes(rack, build, revision) and not has_standing_failure(rack, build, revision))

  runs = runs_on(rack, build, revision)
  proof witnesses_are_confirmed(rack, build)
  confirmed = runs.filter(run => weigh(rack, run) is :confirmed_failure)

  // Each of these is on a witness of the right revision.
  prove every run in confirmed {
    is_of_revision(rack, run.console, revision)
      and history.is_witness(rack.events, build, run.console)
  }

  if confirmed.first() is some(first)
      and confirmed.first_where(run => run.console != first.console) is some(second) {
    return :blamed(first.console, second.console)
  }

  // With one console behind every confirmed failure, no other can be a witness.
  prove every console: ConsoleId {
    if is_of_revision(rack, console, revision) and history.is_witness(rack.events, build, console) {
      confirmed.size > 0 and confirmed[0].console == console
    }
  }

  // A run's failure stands at the event that ended it.
  prove every run in runs {
    if weigh(rack, run).is_standing_failure() {
      is_of_revision(rack, run.console, revision)
        and history.failure_stands(rack.events, run.ended - 1, build, run.console)
    }
  }

  is_in_doubt = runs.any(run => weigh(rack, run).is_standing_failure())
  prove is_in_doubt == has_standing_failure(rack, build, revision)
  if is_in_doubt or is_short_of_passes(rack, build, revision) { :inconclusive } else { :passed }
}

// The event asks for more passes of the build than this, after its arrival.
spec fn asks_for_more(event: Event, build: BuildId, passes: Int) -> Bool {
  match event {
    :resubmitted(id, asked) => id == build and asked > passes
    :retested(id, retest) => id == build and retest.passes > passes
    else => false
  }
}

// No author is told that a build passed while anything that was asked of it is still owed.
pub proof fn no_request_is_cut_short(rack: Rack, build: BuildId, revision: Str) {
  require Int(build) < rack.builds.size, judge(rack, build, revision) is :passed

  spec passes = passes_on(rack, build, revision)
  claim passes >= 1
  claim if history.arrivals(rack.events)[Int(build)] is :arrived_asking(_, _, asked) {
    passes >= asked
  }

  claim every event in rack.events { not asks_for_more(event, build, passes) }
}
