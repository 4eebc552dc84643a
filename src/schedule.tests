import ./model
import ./names { BuildName }
import ./rack { Event, Outcome }
import ./reports
import ./stories {
  a1, a2, a3, add_build, b1, check, do_job, fail_on_good_console, retest, shelve, working_rack,
}
import ./verdicts

// Expects the console's next job to be a check, which it passes, and returns the job after that.
fn job_after_check(edit rack: Rack, console: ConsoleId) -> Job? {
  expect next_job(rack, console) == :check
  do_job(edit rack, console, :check, :passed)
  next_job(rack, console)
}

test "a build runs on each revision at once, but on one console of each" {
  var rack = working_rack()
  first = add_build(edit rack)
  second = add_build(edit rack)
  rack.apply(:started(a1, :run(first)))
  expect next_job(rack, a1) is none
  expect next_job(rack, a2) == :run(second) and next_job(rack, b1) == :run(first)
}

test "a hang is crosschecked while its console is cycled and checked" {
  var rack = working_rack()
  build = add_build(edit rack)
  do_job(edit rack, a1, :run(build), :hung("stuck"))
  expect next_job(rack, a1) == :power_cycle and job_after_check(edit rack, a2) == :run(build)
  do_job(edit rack, a1, :power_cycle, :passed)
  expect next_job(rack, a1) == :check
  do_job(edit rack, a1, :check, :passed)
  expect next_job(rack, a1) is none
}

test "a crosscheck needs a check that's later than the failure, and no other build since" {
  var rack = working_rack()
  build = add_build(edit rack, passes: 5)
  other = add_build(edit rack)
  check(edit rack, a2, :passed)
  do_job(edit rack, a1, :run(build), each(Outcome.failed("oops"), :hung("stuck")))
  expect job_after_check(edit rack, a2) == :run(build)
  do_job(edit rack, a2, :run(build), :passed)

  // The other build now has the fewest passes, and isn't being crosschecked.
  expect next_job(rack, a2) == :run(other)
  do_job(edit rack, a2, :run(other), :passed)
  expect job_after_check(edit rack, a2) == :run(build)
  do_job(edit rack, a2, :run(build), :passed)
  expect next_job(rack, a2) == :run(build)
}

test "a run is no crosscheck if the failure was on another revision, was lost or is reopened" {
  var rack = working_rack()
  build = add_build(edit rack)
  fail_on_good_console(edit rack, build, b1)
  do_job(edit rack, a1, :run(build), each(Outcome.lost("bad load"), :interrupted))
  expect next_job(rack, a3) == :run(build)
  do_job(edit rack, a2, :run(build), :hung("stuck"))
  check(edit rack, a2, :hung("stuck"))
  expect next_job(rack, a3) == :run(build)
}

test "a console chooses afresh after its check for a crosscheck, which costs no build anything" {
  var rack = working_rack()
  build = add_build(edit rack)
  newer = add_build(edit rack)
  fail_on_good_console(edit rack, build, a1)
  expect next_job(rack, a2) == :check and job_after_check(edit rack, a3) == :run(build)
  rack.apply(:started(a2, :check))
  rack.apply(:started(a3, :run(build)))
  outcome = each(Outcome.passed, :failed("bad RAM"), :hung("stuck"), :lost("bad load"))
  rack.apply(:finished(a2, :check, outcome))
  if outcome is :passed {
    expect next_job(rack, a2) == :run(newer)
  } else {
    expect rack.consoles[a2].standing == :withdrawn and next_job(rack, a2) == :power_cycle
  }

  expect rack.cycles_used(build) == 0 and rack.cycles_used(newer) == 0
}

test "a blamed build is run again only when a failure is reopened" {
  var rack = working_rack()
  build = add_build(edit rack)
  for console in [a1, a2] { fail_on_good_console(edit rack, build, console) }
  expect next_job(rack, a3) is none
  check(edit rack, a1, :failed("bad RAM"))
  expect job_after_check(edit rack, a3) == :run(build) and next_job(rack, a2) is none
}

test "two failures on one console still call for a crosscheck" {
  var rack = working_rack()
  build = add_build(edit rack)
  for _ in 0..2 { fail_on_good_console(edit rack, build, a1) }
  expect job_after_check(edit rack, a2) == :run(build)
}

test "a reopened failure goes before newer builds, if it has a power cycle to spare" {
  (allowance, gets_a_run) = each((3, true), (2, false))
  var rack = working_rack()
  reopened = add_build(edit rack, allowance)
  for console in [a1, a2] {
    do_job(edit rack, console, :run(reopened), :hung("stuck"))
    check(edit rack, console, :passed)
  }

  newer = add_build(edit rack)
  check(edit rack, a1, :failed("bad RAM"))
  for console in [a1, a3] { check(edit rack, console, :passed) }
  expect next_job(rack, each(a1, a3)) == :run(if gets_a_run { reopened } else { newer })
}

test "a FAIL holds its build's last cycle until the check, and gets it back only if that passes" {
  (outcome, gets_a_run) = each(
    (Outcome.passed, true),
    (Outcome.failed("bad RAM"), false),
    (Outcome.hung("stuck"), false),
    (Outcome.interrupted, false),
  )
  var rack = working_rack()
  build = add_build(edit rack, allowance: 1)
  do_job(edit rack, a1, :run(build), :failed("oops"))
  expect next_job(rack, a2) is none and rack.cycles_used(build) == 0
  check(edit rack, a2, :passed)
  check(edit rack, a1, outcome)
  expect (next_job(rack, a2) == :run(build)) == gets_a_run

  // No later check changes that.
  check(edit rack, a1, :passed)
  expect rack.cycles_used(build) == Int(not gets_a_run)
}

test "a console that has lost a build twice leaves it to the others" {
  var rack = working_rack()
  build = add_build(edit rack)
  for _ in 0..2 {
    expect next_job(rack, a1) == :run(build)
    do_job(edit rack, a1, :run(build), :lost("bad load"))
    check(edit rack, a1, :passed)
  }

  expect next_job(rack, a1) is none and next_job(rack, a2) == :run(build)
}

test "a build is run until it has its passes, on one console at a time" {
  var rack = working_rack()
  build = add_build(edit rack, allowance: 1, passes: 3)
  for console in [a1, a1, a2] {
    expect next_job(rack, console) == :run(build)
    rack.apply(:started(console, :run(build)))
    expect next_job(rack, a3) is none
    rack.apply(:finished(console, :run(build), :passed))
  }

  expect next_job(rack, each(a1, a2, a3)) is none and next_job(rack, b1) == :run(build)
}

test "a long test goes on after one failure, on the other consoles, and ends at the second" {
  var rack = working_rack()
  build = add_build(edit rack, passes: 5)
  do_job(edit rack, a1, :run(build), :passed)
  fail_on_good_console(edit rack, build, a1)
  expect next_job(rack, a1) is none and job_after_check(edit rack, a2) == :run(build)
  do_job(edit rack, a2, :run(build), :passed)
  fail_on_good_console(edit rack, build, a2)
  expect verdicts.judge(rack, build, "A") == :blamed(a1, a2) and next_job(rack, a3) is none
}

test "the build with the fewest passes on the revision goes first, and the oldest on a tie" {
  var rack = working_rack()
  long = add_build(edit rack, passes: 100)
  for _ in 0..2 { do_job(edit rack, a1, :run(long), :passed) }
  newcomer = add_build(edit rack, passes: 4)
  for build in [newcomer, newcomer, long, newcomer, long, newcomer, long, long] {
    expect next_job(rack, a2) == :run(build) and next_job(rack, b1) == :run(long)
    do_job(edit rack, a2, :run(build), :passed)
  }
}

test "a retest forgives the runs that were lost before it, until the console loses two more" {
  var rack = working_rack()
  build = add_build(edit rack)
  do_job(edit rack, b1, :run(build), :lost("bad load"))
  check(edit rack, b1, :passed)
  for _ in 0..2 {
    retest(edit rack, build)
    for _ in 0..2 {
      expect next_job(rack, b1) == :run(build)
      do_job(edit rack, b1, :run(build), :lost("bad load"))
      check(edit rack, b1, :passed)
    }

    rack.apply(:resubmitted(build, rack.builds[build].passes_asked + 1))
    expect next_job(rack, b1) is none
  }

  expect rack.cycles_used(build) == 5
}

test "a retest reopens a pass, but not blame" {
  var rack = working_rack()
  build = add_build(edit rack)
  for console in [a1, a2] { fail_on_good_console(edit rack, build, console) }
  do_job(edit rack, b1, :run(build), :passed)
  retest(edit rack, build, passes: 2, allowance: 20)
  expect verdicts.judge(rack, build, "A") == :blamed(a1, a2) and next_job(rack, a3) is none
  expect verdicts.judge(rack, build, "B") == :inconclusive and next_job(rack, b1) == :run(build)
}

test "a shelved build gets no run, even on a new revision, until a retest gives it its place back" {
  var rack = working_rack()
  build = add_build(edit rack)
  do_job(edit rack, a1, :run(build), :hung("stuck"))
  for _ in 0..each(1, 2) { shelve(edit rack, build) }
  rack.apply(:resubmitted(build, 2))
  c1 = ConsoleId(rack.consoles.size)
  rack.apply(:added("c1", "C"))
  for fresh in [a2, c1] { check(edit rack, fresh, :passed) }
  console = each(a2, b1, c1)
  expect next_job(rack, console) is none and not rack.allows(:started(console, :run(build)))

  newer = add_build(edit rack)
  expect next_job(rack, console) == :run(newer)
  retest(edit rack, build)
  expect next_job(rack, console) == :run(build)
  expect rack.cycles_used(build) == 1 and rack.builds[build].runs.size == 1
}

test "runs that are under way when their build is shelved count as usual" {
  var rack = working_rack()
  build = add_build(edit rack)
  fail_on_good_console(edit rack, build, a1)
  for console in [a2, b1] { rack.apply(:started(console, :run(build))) }
  shelve(edit rack, build)
  rack.apply(:finished(a2, :run(build), :hung("stuck")))
  rack.apply(:finished(b1, :run(build), :passed))
  check(edit rack, a2, :passed)
  expect verdicts.judge(rack, build, "A") == :blamed(a1, a2) and rack.cycles_used(build) == 1
  expect verdicts.judge(rack, build, "B") == :passed
}

test "a withdrawal takes the blame off a shelved build, but doesn't get it run" {
  var rack = working_rack()
  build = add_build(edit rack)
  for console in [a1, a2] { fail_on_good_console(edit rack, build, console) }
  shelve(edit rack, build)
  expect verdicts.judge(rack, build, "A") == :blamed(a1, a2)
  check(edit rack, a1, :failed("bad RAM"))
  expect verdicts.judge(rack, build, "A") == :inconclusive and next_job(rack, a3) is none
}

// The rest lets the schedule run a rack whose jobs end in generated ways and orders, and compares
// it with a model that reads the spec's rules straight off the list of events.

type Slot = Int where 0 <= it <= 3
type SmallAllowance = Int where 1 <= it <= 4
type FewPasses = Int where 1 <= it <= 4

type Move =
  | submit(SmallAllowance, FewPasses)
  | advance(Slot, Ending)
  | remove_or_return(Slot)
  | resubmit(build: Slot, FewPasses)
  | retest(build: Slot, FewPasses, SmallAllowance)
  | shelve(build: Slot)

// Passes are listed several times, or few consoles would stay in service for long.
table Ending    | of_run: Outcome  | of_other: Outcome {
  all_well      | :passed          | :passed
  game_fails    | :failed("oops")  | :passed
  game_hangs    | :hung("stuck")   | :passed
  link_breaks   | :lost("no link") | :passed
  console_hangs | :hung("stuck")   | :hung("stuck")
  console_fails | :failed("oops")  | :failed("bad RAM")
  worker_dies   | :interrupted     | :interrupted
}

fn next_event(rack: Rack, id: ConsoleId, ending: Ending) -> Event? {
  match rack.consoles[id].job {
    some(:run(build)) => :finished(id, :run(build), ending.of_run)
    some(job) => :finished(id, job, ending.of_other)
    none => :started(id, try next_job(rack, id))
  }
}

// The authors and the operator have to be told what the model says.
fn expect_reports_to_match(rack: Rack, events: [Event]) {
  status = reports.overview(rack).lines().map(line => line.words().list().join(" "))
  for id: BuildId, build in rack.builds {
    on_a = model.verdict(events, id, [a1, a2, a3])
    on_b = model.verdict(events, id, [b1])
    charged = model.count_charges(events, id)
    report = reports.for_author(rack, id)
    expect report.contains("Revision A: {on_a}") and report.contains("Revision B: {on_b}")
    expect report.contains("Power cycles used: {charged} of {build.allowance}\n")

    is_shelved = model.is_shelved(events, id)
    expect (report.lines()[2] == "Shelved. A retest starts it again.") == is_shelved
    expect not report.contains(if is_shelved { "waiting" } else { "shelved" })

    asked = model.passes_asked(events, id)
    passes = [model.count_passes(events, id, [a1, a2, a3]), model.count_passes(events, id, [b1])]
    counts = report.lines().filter(line => line.starts_with("  Passes: "))
    remark = if is_shelved { ", shelved" } else { "" }
    row = "{build.name.text()} {charged} of {build.allowance}{remark}"
    if asked == 1 {
      expect counts.is_empty() and status.has("{row} {on_a} {on_b}")
    } else {
      expect counts.join("\n") == passes.map(count => "  Passes: {count} of {asked}").join("\n")
      expect status.has("{row} {on_a} ({passes[0]}/{asked}) {on_b} ({passes[1]}/{asked})")
    }
  }
}

fn event_of(rack: Rack, move: Move) -> Event? {
  match move {
    :submit(allowance, passes) => {
      if rack.builds.size == 4 { return none }
      name = BuildName.of_image("ann", "comet", "version {rack.builds.size}")
      Event.arrival(name, allowance, passes)
    }
    :advance(slot, ending) => next_event(rack, ConsoleId(slot), ending)
    :remove_or_return(slot) => [
      Event.removed(ConsoleId(slot)),
      :returned(ConsoleId(slot)),
    ].first_where(event => rack.allows(event))
    :resubmit(build, passes) => {
      event = Event.resubmitted(BuildId(build), passes)
      if rack.allows(event) { event } else { none }
    }
    :retest(build, passes, allowance) => {
      if build >= rack.builds.size { return none }
      stories.retest_event(rack, BuildId(build), passes, allowance)
    }
    :shelve(build) => {
      if build >= rack.builds.size { return none }
      stories.shelve_event(rack, BuildId(build))
    }
  }
}

test "verdicts, turns and power cycles match the model, whatever happens" (
  moves: List<Move>,
  rounds: u8,
) {
  var rack = working_rack(), events = List<Event>()

  // Repeating the moves makes a story that's long enough to blame a build and reopen it.
  for round in 0..=Int(rounds) % 12 {
    opening: List<Move> = if round == 0 { [:submit(3, 1)] } else { [] }
    for move in opening + moves.first_items(40) {
      event = event_of(rack, move) else continue
      if event is :started(console, :run(build)) {
        expect not model.is_shelved(events, build) and model.may_start(events, build, console)
      }

      rack.apply(event)
      events.push(event)
    }

    for id: BuildId, build in rack.builds {
      expect verdicts.judge(rack, id, "A").word() == model.verdict(events, id, [a1, a2, a3])
      expect verdicts.judge(rack, id, "B").word() == model.verdict(events, id, [b1])
      expect build.allowance == model.allowance_of(events, id)
      expect model.count_cycles(events, id) <= build.allowance
      expect model.count_upsets(events, id) <= build.allowance
    }

    for id: ConsoleId, console in rack.consoles {
      if console.standing is :in_service and console.job is none {
        expect next_job(rack, id) == model.next_job(rack, events, id)
      }
    }

    expect_reports_to_match(rack, events)
  }
}

test "one dead console doesn't change any verdict, and the work ends" (order: List<Slot>) {
  var rack = working_rack()
  good = add_build(edit rack)
  bad = add_build(edit rack)
  dead = each(a1, a2, a3)
  for slot in order + List.filled_by(200, turn => Slot(turn % 4)) {
    id = ConsoleId(slot)
    ending: Ending = if id == dead {
      :console_hangs
    } else if rack.consoles[id].job == :run(bad) {
      :game_hangs
    } else {
      :all_well
    }

    if next_event(rack, id, ending) is some(event) { rack.apply(event) }
  }

  expect verdicts.judge(rack, good, "A") == :passed and verdicts.judge(rack, good, "B") == :passed
  expect verdicts.judge(rack, bad, "A") is :blamed(one, other) and one != dead and other != dead
  expect verdicts.judge(rack, bad, "B") == :inconclusive
  for id in [a1, a2, a3, b1] { expect id == dead or next_job(rack, id) is none }
}

test "whatever a build does to its consoles, the next one passes, and the work ends" (
  order: List<Slot>,
  allowance: SmallAllowance,
  its_run: Ending,
  next_job_there: Ending,
) {
  var rack = working_rack(), has_just_run_it = Set<ConsoleId>()
  harmful = add_build(edit rack, allowance)
  good = add_build(edit rack)
  for slot in order + List.filled_by(400, turn => Slot(turn % 4)) {
    id = ConsoleId(slot)
    ending = if rack.consoles[id].job == :run(harmful) {
      its_run
    } else if has_just_run_it.has(id) and rack.consoles[id].job != :run(good) {
      next_job_there
    } else {
      Ending.all_well
    }

    event = next_event(rack, id, ending) else continue
    rack.apply(event)
    :finished(_, job, _) = event else continue
    if job == :run(harmful) { has_just_run_it.add(id) } else { has_just_run_it.swap_remove(id) }
  }

  expect verdicts.judge(rack, good, "A") == :passed and verdicts.judge(rack, good, "B") == :passed
  for id in [a1, a2, a3, b1] {
    expect rack.consoles[id].job is none and next_job(rack, id) is none
  }
}

test "however other games leave the consoles, a good build is never blamed, and the work ends" (
  order: List<Slot>,
  passes: [FewPasses; 4],
  good_one: Slot,
  symptom: Ending,
) {
  var rack = working_rack(), stuck = Set<ConsoleId>()
  for asked in passes { _ = add_build(edit rack, passes: asked) }
  good = BuildId(good_one)
  for slot in order + List.filled_by(800, turn => Slot(turn % 4)) {
    // The other games always pass, and then no other program does until the console is cycled.
    id = ConsoleId(slot)
    job = rack.consoles[id].job
    is_game = job is some(:run(build)) and build != good
    ending = if stuck.has(id) and job != :power_cycle and not is_game { symptom } else { :all_well }
    rack.apply(next_event(rack, id, ending) else continue)
    if is_game { stuck.add(id) }
    if job == :power_cycle or (job == :check and ending.of_other is :passed) {
      stuck.swap_remove(id)
    }

    expect verdicts.judge(rack, good, "A") is not :blamed(_, _)
  }

  for id in [a1, a2, a3, b1] {
    expect rack.consoles[id].standing is :in_service and next_job(rack, id) is none
  }
}

test "whatever ails a console, it comes back if a power cycle cures that" (
  turns: List<(Slot, Ending)>,
) {
  var rack = working_rack(), ailments = Map<ConsoleId, Ending>()
  for _ in 0..4 { _ = add_build(edit rack, allowance: 3) }
  for (slot, ending) in turns + List.filled_by(400, turn => (Slot(turn % 4), Ending.all_well)) {
    // Once a job has gone wrong, every program there ends the same way until a good boot.
    id = ConsoleId(slot)
    is_booting = rack.consoles[id].job == :power_cycle
    fate = if is_booting { ending } else { ailments.get(id) else ending }
    event = next_event(rack, id, fate) else continue
    rack.apply(event)
    :finished(_, _, outcome) = event else continue
    if outcome is not :passed {
      ailments[id] = fate
    } else if is_booting {
      ailments.swap_remove(id)
    }
  }

  expect rack.consoles.all(console => console.standing is :in_service)
}
