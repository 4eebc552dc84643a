// Decides whether a failure belongs to the build or to the machine. A verdict is never stored, but
// worked out from the runs, so a withdrawal reopens failures without having to visit them.
import ./rack { BuildId, ConsoleId, Rack, Run }

// What a run says about its build, as things stand.
pub type Evidence =
  | pass
  | unchecked_failure  // Its console hasn't passed the known good program since.
  | confirmed_failure
  | reopened_failure  // Its console has been withdrawn since.
  | nothing           // The run was lost or interrupted.

pub type Verdict = passed | blamed(ConsoleId, ConsoleId) | inconclusive

pub fn Evidence.is_standing_failure(self) -> Bool {
  self is :unchecked_failure | :confirmed_failure
}

pub fn weigh(rack: Rack, run: Run) -> Evidence {
  console = rack.consoles[run.console]
  match run.outcome {
    :passed => :pass
    :lost(_) | :interrupted => :nothing
    :failed(_) | :hung(_) => if console.last_withdrawal > run.ended {
      :reopened_failure
    } else if console.last_passed_check > run.ended {
      :confirmed_failure
    } else {
      :unchecked_failure
    }
  }
}

pub fn runs_on(rack: Rack, build: BuildId, revision: Str) -> List<Run> {
  rack.builds[build].runs.filter(run => rack.consoles[run.console].revision == revision)
}

pub fn judge(rack: Rack, build: BuildId, revision: Str) -> Verdict {
  runs = runs_on(rack, build, revision)
  confirmed = runs.filter(run => weigh(rack, run) is :confirmed_failure)
  if confirmed.first() is some(first)
      and confirmed.first_where(run => run.console != first.console) is some(second) {
    return :blamed(first.console, second.console)
  }

  has_passed = runs.any(run => weigh(rack, run) is :pass)
  is_in_doubt = runs.any(run => weigh(rack, run).is_standing_failure())
  if has_passed and not is_in_doubt { :passed } else { :inconclusive }
}
