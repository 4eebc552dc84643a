// All that the rack does only for the sake of journals that older workers wrote. A journal is never
// rewritten, and can't be opened if the rack refuses one of its events.
part of rack

// Older workers started three kinds of job that today's doesn't, as `Keeper.start` claims:
// - A check straight after one that said FAIL, with no power cycle between them.
// - A run of a build that had no power cycle to spare, had its uncleared FAILs been counted.
// - A crosscheck with no check before it. That needs no case here, since the rack leaves its rule
//   to the schedule.
fn Rack.older_worker_could_start(self, id: ConsoleId, job: Job) -> Bool {
  match job {
    :power_cycle => false
    :check => @consoles[id].check_said_fail
    :run(build) => @can_run(id, build) and @builds[build].unclean_runs < @builds[build].allowance
  }
}

// `check_said_fail` is true from a check that says FAIL until the next thing happens on its
// console.
fn track_failed_checks(edit consoles: List<GameConsole>, event: Event) {
  if event is :started(id, _) | :finished(id, _, _) | :removed(id) {
    consoles[Int(id)].check_said_fail = event is :finished(_, :check, :failed(_))
  }
}

// An arrival has two forms, since the first journals had no passes. The older is still written for
// one pass. A build and its passes are one event, so no crash can leave it with too few.
pub fn Event.arrival(name: BuildName, allowance: Allowance, passes: Passes) -> Event {
  if passes == 1 { :arrived(name, allowance) } else { :arrived_asking(name, allowance, passes) }
}

fn passes_asked_by(arrival: Event) -> Passes {
  if arrival is :arrived_asking(_, _, passes) { passes } else { 1 }
}
