// All that the worker knows. It changes only by events, and uses no ports.
part older_journals, rack_claims

import bytes { Bytes }
import ./history
import ./names { BuildName, Name }

pub type ConsoleId = index of Rack.consoles
pub type BuildId = index of Rack.builds

// How many power cycles a build may cost. With none it could never run, since any run may hang.
pub type Allowance = Int where it >= 1, "has to be at least 1"

// How many passes a build needs on each revision.
pub type Passes = Int where 1 <= it <= 100, "has to be from 1 to 100"

// An event's place in the rack's history, counting from 1, with 0 for "never". The rules ask only
// what came after what, so they don't depend on a clock.
pub type Step = Size

pub table Standing | text: Str {
  in_service       | "in service"
  suspect          | "suspect"
  withdrawn        | "withdrawn"
  removed          | "removed"
}

// A check is a run of the known good program.
pub type Job = run(BuildId) | check | power_cycle

// How a job ended.
pub type Outcome =
  | passed
  | failed(reason: Text)  // The program said so itself.
  | hung(reason: Text)    // The program got stuck, while the slot's controller still answered.
  | lost(reason: Text)    // The load or the link went wrong, so the program's fate is unknown.
  | interrupted           // The worker died during the job.

// Whether the program ended by itself.
pub fn Outcome.is_clean(self) -> Bool { self is :passed | :failed(_) }

pub fn Outcome.text(self) -> Text {
  match self {
    :passed => "passed"
    :failed(reason) => "failed: {reason}"
    :hung(reason) => "hung: {reason}"
    :lost(reason) => "was lost: {reason}"
    :interrupted => "was interrupted"
  }
}

// The builds that a console has started since it last passed a check.
pub type Workload = no_build | only(BuildId) | several_builds

// This can't be called `Console`, which is Stet's port for printing.
pub data GameConsole {
  name: Name,
  revision: Name,
  // Nothing is known about a new console, so it begins with a power cycle and a check.
  standing: Standing = :suspect,
  needs_power_cycle: Bool = true,
  job: Job? = none,
  last_passed_check: Step = 0,
  since_check: Workload = :no_build,
  last_withdrawal: Step = 0,
  // The build that has just said FAIL here, until the check that follows has ended.
  just_failed: BuildId? = none,
  // No rule of today reads this. It belongs to older_journals.stet.
  check_said_fail: Bool = false,
}

// Until it has, a console runs no build, and its revision may just be a slip in the list.
pub fn GameConsole.has_passed_check(self) -> Bool { @last_passed_check > 0 }

// Since it last passed a check, that is.
pub fn GameConsole.has_run_no_build_but(self, build: BuildId) -> Bool {
  @since_check is :no_build or @since_check == :only(build)
}

// It's withdrawn, and has had the power cycle of a new chance, but not yet the check.
pub fn GameConsole.is_midway_back(self) -> Bool {
  @standing is :withdrawn and @job is none and not @needs_power_cycle
}

// A run that has ended.
pub data Run { console: ConsoleId, outcome: Outcome, ended: Step }

// Asks for new totals, of which one that's no higher than the build's changes nothing. The id tells
// a retest that's met again after a crash from another with the same numbers.
pub data Retest { id: Name, passes: Passes, allowance: Allowance }

pub data Build {
  name: BuildName,
  allowance: Allowance,
  passes_asked: Passes,
  // The runs that haven't ended cleanly, each of which takes a power cycle. Those under way count,
  // so a console that hangs can always be cycled, however many are running the build at once.
  unclean_runs: Int = 0,
  // The runs that said FAIL, but for those whose console passed its very next check. These take one
  // too, or a FAIL that leaves its console unfit would be reopened and run again without end.
  uncleared_fails: Int = 0,
  runs: List<Run> = [],
  has_file: Bool = true,
  retests: Set<Name> = Set(),
  last_retest: Step = 0,
  shelvings: Set<Name> = Set(),
  is_shelved: Bool = false,
}

pub fn Build.has_cycle_to_spare(self) -> Bool { @unclean_runs + @uncleared_fails < @allowance }

// The runs that the console has lost, but for those that a retest has forgiven.
pub fn Build.losses_on(self, console: ConsoleId) -> Int {
  @runs.count(
    run => run.console == console and run.outcome is :lost(_) and run.ended > @last_retest
  )
}

pub type Event =
  | arrived(BuildName, Allowance)  // This is the older form of `arrived_asking`, for one pass.
  | file_lost(BuildId)
  | file_restored(BuildId)
  | added(name: Name, revision: Name)
  | removed(ConsoleId)
  | returned(ConsoleId)  // It was removed or midway back, and starts a whole new chance.
  | started(ConsoleId, Job)
  | finished(ConsoleId, Job, Outcome)
  | revised(ConsoleId, Name)
  | arrived_asking(BuildName, Allowance, Passes)
  | resubmitted(BuildId, Passes)
  | retested(BuildId, Retest)
  | shelved(BuildId, shelving: Name)  // Like a retest, it has an id.

pub Event is Bytes { is_saved = true }
pub ConsoleId is Bytes
pub BuildId is Bytes

pub type Rack {
  pub readonly consoles: List<GameConsole> = [],
  pub readonly builds: List<Build> = [],
  build_ids: Map<BuildName, BuildId> = Map(),
  pub readonly step: Step = 0,
  pub readonly events: ProofOnly<List<Event>> = proof_only([]),
}
  // These are spelled out in rack_claims.stet.
  claim @step == @events.size
  claim ids_are_in_range(self)
  claim names_are_unique(self)
  claim consoles_match_events(self)
  claim builds_match_events(self)
  claim runs_match_events(self)
  claim cycles_match_events(self)
  claim no_request_is_undone(self)
  claim runs_keep_their_revisions(self)
  claim history.is_orderly(@events)

pub fn Rack.new() -> Rack { Rack {} }

pub fn Rack.find_console(self, name: Str) -> ConsoleId? {
  claim every id: ConsoleId, console in @consoles { (result == id) == (console.name == name) }
  claim if result is some(id) { Int(id) < @consoles.size }

  ConsoleId(try @consoles.find_where(console => console.name == name))
}

pub fn Rack.find_build(self, name: BuildName) -> BuildId? {
  claim every id: BuildId, build in @builds { (result == id) == (build.name == name) }
  claim if result is some(id) { Int(id) < @builds.size }

  @build_ids.get(name)
}

// The power cycles that the build won't get back, which is the count that authors see. It leaves
// out the runs that are under way, and the FAILs that still await their checks.
pub fn Rack.cycles_used(self, id: BuildId) -> Int {
  unsettled = @consoles.count(console => console.job == :run(id) or console.just_failed == id)
  @builds[id].unclean_runs + @builds[id].uncleared_fails - unsettled
}

// Whether the event may come next in a journal, which an older worker may have written.
pub fn Rack.allows(self, event: Event) -> Bool {
  // A build only ever starts on a console that's trusted.
  claim if result and event is :started(console, :run(_)) { history.is_trusted(@events, console) }
  claim if result { history.may_follow(@events, event) }

  // A job that has started can always end.
  claim if event is :finished(_, _, _) and history.may_follow(@events, event) { result }

  match event {
    :arrived(name, _) | :arrived_asking(name, _, _) => @find_build(name) is none
    :resubmitted(id, passes) => @builds.get(Int(id)) is some(build) and passes > build.passes_asked
    :retested(id, retest) =>
      @builds.get(Int(id)) is some(build) and not build.retests.has(retest.id)
    :shelved(id, shelving) =>
      @builds.get(Int(id)) is some(build) and not build.shelvings.has(shelving)
    :file_lost(id) => @builds.get(Int(id))?.has_file == true
    :file_restored(id) => @builds.get(Int(id))?.has_file == false
    :added(name, _) => @find_console(name) is none
    :revised(id, _) => @consoles.get(Int(id)) is some(console) and not console.has_passed_check()
    :removed(id) => @is_idle(id)
    :returned(id) => @consoles.get(Int(id)) is some(console)
      and (console.standing is :removed or console.is_midway_back())
    :started(id, job) =>
      @is_idle(id) and (@can_start(id, job) or @older_worker_could_start(id, job))
    :finished(id, job, _) => @consoles.get(Int(id))?.job == job
  }
}

fn Rack.is_idle(self, id: ConsoleId) -> Bool {
  @consoles.get(Int(id)) is some(console)
    and console.standing is not :removed
    and console.job is none
}

// Today's rules for what an idle console may start. The schedule adds the one on crosschecks.
pub fn Rack.can_start(self, id: ConsoleId, job: Job) -> Bool {
  match job {
    :power_cycle => @consoles[id].needs_power_cycle
    :check => not @consoles[id].needs_power_cycle
    :run(build) => @can_run(id, build) and @builds[build].has_cycle_to_spare()
  }
}

// This leaves the build's allowance aside.
fn Rack.can_run(self, id: ConsoleId, build: BuildId) -> Bool {
  @consoles[id].standing is :in_service
    and not @consoles[id].needs_power_cycle
    and @builds.get(Int(build))?.is_shelved == false
}

pub fn Rack.apply(edit self, event: Event) {
  require @allows(event)
  claim @events == old @events + [event]

  // Only a build's own retest changes its allowance. Nothing lowers that, or the passes it needs.
  claim every id: BuildId, build in old @builds {
    @builds[id].passes_asked >= build.passes_asked
      and @builds[id].allowance
        == if event is :retested(retested, retest) and retested == id {
          max(build.allowance, retest.allowance)
        } else {
          build.allowance
        }
  }

  // A request erases no pass, failure or spent cycle, and changes no build's age.
  claim if event is :resubmitted(_, _) | :retested(_, _) | :shelved(_, _) {
    @consoles == old @consoles and every id, build in old @builds {
      @builds[id].name == build.name
        and @builds[id].runs == build.runs
        and @builds[id].unclean_runs == build.unclean_runs
        and @builds[id].uncleared_fails == build.uncleared_fails
    }
  }

  @step += 1
  @events = proof_only(@events + [event])
  track_failed_checks(edit @consoles, event)
  match event {
    :arrived(name, allowance) | :arrived_asking(name, allowance, _) => {
      @build_ids[name] = BuildId(@builds.size)
      @builds.push(Build { name, allowance, passes_asked: passes_asked_by(event) })
    }
    :resubmitted(id, passes) => @builds[id].passes_asked = passes
    :retested(id, retest) => @builds[id].retest(retest, @step)
    :shelved(id, shelving) => @builds[id].shelve(shelving)
    :file_lost(id) => @builds[id].has_file = false
    :file_restored(id) => @builds[id].has_file = true
    :added(name, revision) => @consoles.push(GameConsole { name, revision })
    :revised(id, revision) => @consoles[id].revision = revision
    :removed(id) => {
      @consoles[id].withdraw(@step)
      @consoles[id].standing = :removed
      @consoles[id].just_failed = none
    }
    :returned(id) => {
      @consoles[id].standing = :withdrawn
      @consoles[id].needs_power_cycle = true
    }
    :started(id, job) => {
      @consoles[id].start(job)
      if job is :run(build) { @builds[build].unclean_runs += 1 }
    }
    :finished(id, job, outcome) => {
      if (job, outcome) is (:check, :passed) and @consoles[id].just_failed is some(build) {
        @builds[build].uncleared_fails -= 1
      }

      @consoles[id].finish(job, outcome, @step)

      // Only this console changes how many FAILs await their checks.
      prove every build: BuildId {
        unchecked_fails(@consoles, build) - Int(@consoles[id].just_failed == build)
          == unchecked_fails(old @consoles, build) - Int(old @consoles[id].just_failed == build)
      }

      if job is :run(build) {
        @builds[build].finish(Run { console: id, outcome, ended: @step })
      }
    }
  }
}

fn Build.retest(edit self, retest: Retest, step: Step) {
  @passes_asked = max(@passes_asked, retest.passes)
  @allowance = max(@allowance, retest.allowance)
  @retests.add(retest.id)
  @last_retest = step
  @is_shelved = false
}

fn Build.shelve(edit self, shelving: Name) {
  @shelvings.add(shelving)
  @is_shelved = true
}

fn Build.finish(edit self, take run: Run) {
  if run.outcome.is_clean() { @unclean_runs -= 1 }
  if run.outcome is :failed(_) { @uncleared_fails += 1 }
  @runs.push(run)
}

fn GameConsole.start(edit self, job: Job) {
  @job = job
  if job is :run(build) {
    @since_check = if @has_run_no_build_but(build) { :only(build) } else { :several_builds }
  }
}

fn GameConsole.finish(edit self, job: Job, outcome: Outcome, step: Step) {
  @job = none
  @just_failed = if (job, outcome) is (:run(build), :failed(_)) { build } else { none }
  @needs_power_cycle = if job is :run(_) { not outcome.is_clean() } else { outcome is not :passed }

  match (job, outcome) {
    (:check, :passed) => {
      @standing = :in_service
      @last_passed_check = step
      @since_check = :no_build
    }
    (:run(_) | :power_cycle, :passed) => {}
    (:run(_), _) => @standing = :suspect
    (:check | :power_cycle, :interrupted) => {}
    (:check | :power_cycle, _) => @withdraw(step)
  }
}

fn GameConsole.withdraw(edit self, step: Step) {
  @standing = :withdrawn
  @last_withdrawal = step
}
