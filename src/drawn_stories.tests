// The schedule runs a rack whose jobs end in generated ways and orders. The first test compares it
// with the model, and the others look for a harm that must never happen.
import ./model
import ./names { BuildName }
import ./rack { BuildId, ConsoleId, Event, Outcome, Rack }
import ./reports
import ./schedule { next_job }
import ./stories { a1, a2, a3, add_build, b1, working_rack }
import ./verdicts

type ConsoleNumber = Int where 0 <= it <= 3
type BuildNumber = Int where 0 <= it <= 3
type SmallAllowance = Int where 1 <= it <= 4
type FewPasses = Int where 1 <= it <= 4

type Move =
  | submit(SmallAllowance, FewPasses)
  | advance(ConsoleNumber, Ending)
  | remove_or_return(ConsoleNumber)
  | resubmit(BuildNumber, FewPasses)
  | retest(BuildNumber, FewPasses, SmallAllowance)
  | shelve(BuildNumber)

// Passes are listed several times, or few consoles would stay in service for long.
table Ending    | of_run: Outcome  | of_other: Outcome {
  all_well      | :passed          | :passed
  game_fails    | :failed("oops")  | :passed
  game_hangs    | :hung("stuck")   | :passed
  link_breaks   | :lost("no link") | :passed
  console_hangs | :hung("stuck")   | :hung("stuck")
  console_fails | :failed("oops")  | :failed("bad RAM")
  worker_dies   | :interrupted     | :interrupted
}

fn next_event(rack: Rack, id: ConsoleId, ending: Ending) -> Event? {
  match rack.consoles[id].job {
    some(:run(build)) => :finished(id, :run(build), ending.of_run)
    some(job) => :finished(id, job, ending.of_other)
    none => :started(id, try next_job(rack, id))
  }
}

fn event_of(rack: Rack, move: Move) -> Event? {
  match move {
    :submit(allowance, passes) => {
      if rack.builds.size == 4 { return none }
      name = BuildName.of_image("ann", "comet", "version {rack.builds.size}")
      Event.arrival(name, allowance, passes)
    }
    :advance(console, ending) => next_event(rack, ConsoleId(console), ending)
    :remove_or_return(console) => [
      Event.removed(ConsoleId(console)),
      :returned(ConsoleId(console)),
    ].first_where(event => rack.allows(event))
    :resubmit(build, passes) => {
      event = Event.resubmitted(BuildId(build), passes)
      if rack.allows(event) { event } else { none }
    }
    :retest(build, passes, allowance) => {
      if build >= rack.builds.size { return none }
      stories.retest_event(rack, BuildId(build), passes, allowance)
    }
    :shelve(build) => {
      if build >= rack.builds.size { return none }
      stories.shelve_event(rack, BuildId(build))
    }
  }
}

// The authors and the operator have to be told what the model says.
fn expect_reports_to_match(rack: Rack, events: [Event]) {
  status = reports.overview(rack).lines().map(line => line.words().list().join(" "))
  for id: BuildId, build in rack.builds {
    on_a = model.verdict(events, id, [a1, a2, a3])
    on_b = model.verdict(events, id, [b1])
    charged = model.count_charges(events, id)
    report = reports.for_author(rack, id)
    expect report.contains("Revision A: {on_a}") and report.contains("Revision B: {on_b}")
    expect report.contains("Power cycles used: {charged} of {build.allowance}\n")

    is_shelved = model.is_shelved(events, id)
    expect (report.lines()[2] == "Shelved. A retest starts it again.") == is_shelved
    expect not report.contains(if is_shelved { "waiting" } else { "shelved" })

    asked = model.passes_asked(events, id)
    passes = [model.count_passes(events, id, [a1, a2, a3]), model.count_passes(events, id, [b1])]
    counts = report.lines().filter(line => line.starts_with("  Passes: "))
    remark = if is_shelved { ", shelved" } else { "" }
    row = "{build.name.text()} {charged} of {build.allowance}{remark}"
    if asked == 1 {
      expect counts.is_empty() and status.has("{row} {on_a} {on_b}")
    } else {
      expect counts.join("\n") == passes.map(count => "  Passes: {count} of {asked}").join("\n")
      expect status.has("{row} {on_a} ({passes[0]}/{asked}) {on_b} ({passes[1]}/{asked})")
    }
  }
}

test "verdicts, turns and power cycles match the model, whatever happens" (
  moves: List<Move>,
  rounds: u8,
) {
  var rack = working_rack(), events = List<Event>()

  // Repeating the moves makes a story that's long enough to blame a build and reopen it.
  for round in 0..=Int(rounds) % 12 {
    opening: List<Move> = if round == 0 { [:submit(3, 1)] } else { [] }
    for move in opening + moves.first_items(40) {
      event = event_of(rack, move) else continue
      if event is :started(console, :run(build)) {
        expect not model.is_shelved(events, build) and model.may_start(events, build, console)
      }

      rack.apply(event)
      events.push(event)
    }

    for id: BuildId, build in rack.builds {
      expect verdicts.judge(rack, id, "A").word() == model.verdict(events, id, [a1, a2, a3])
      expect verdicts.judge(rack, id, "B").word() == model.verdict(events, id, [b1])
      expect build.allowance == model.allowance_of(events, id)
      expect model.count_cycles(events, id) <= build.allowance
      expect model.count_upsets(events, id) <= build.allowance
    }

    for id: ConsoleId, console in rack.consoles {
      if console.standing is :in_service and console.job is none {
        expect next_job(rack, id) == model.next_job(rack, events, id)
      }
    }

    expect_reports_to_match(rack, events)
  }
}

test "one dead console doesn't change any verdict, and the work ends" (order: List<ConsoleNumber>) {
  var rack = working_rack()
  good = add_build(edit rack)
  bad = add_build(edit rack)
  dead = each(a1, a2, a3)
  for console in order + List.filled_by(200, turn => ConsoleNumber(turn % 4)) {
    id = ConsoleId(console)
    ending: Ending = if id == dead {
      :console_hangs
    } else if rack.consoles[id].job == :run(bad) {
      :game_hangs
    } else {
      :all_well
    }

    if next_event(rack, id, ending) is some(event) { rack.apply(event) }
  }

  expect verdicts.judge(rack, good, "A") == :passed and verdicts.judge(rack, good, "B") == :passed
  expect verdicts.judge(rack, bad, "A") is :blamed(one, other) and one != dead and other != dead
  expect verdicts.judge(rack, bad, "B") == :inconclusive
  for id in [a1, a2, a3, b1] { expect id == dead or next_job(rack, id) is none }
}

test "whatever a build does to its consoles, the next one passes, and the work ends" (
  order: List<ConsoleNumber>,
  allowance: SmallAllowance,
  its_run: Ending,
  next_job_there: Ending,
) {
  var rack = working_rack(), has_just_run_it = Set<ConsoleId>()
  harmful = add_build(edit rack, allowance)
  good = add_build(edit rack)
  for console in order + List.filled_by(400, turn => ConsoleNumber(turn % 4)) {
    id = ConsoleId(console)
    ending = if rack.consoles[id].job == :run(harmful) {
      its_run
    } else if has_just_run_it.has(id) and rack.consoles[id].job != :run(good) {
      next_job_there
    } else {
      Ending.all_well
    }

    event = next_event(rack, id, ending) else continue
    rack.apply(event)
    :finished(_, job, _) = event else continue
    if job == :run(harmful) { has_just_run_it.add(id) } else { has_just_run_it.swap_remove(id) }
  }

  expect verdicts.judge(rack, good, "A") == :passed and verdicts.judge(rack, good, "B") == :passed
  for id in [a1, a2, a3, b1] {
    expect rack.consoles[id].job is none and next_job(rack, id) is none
  }
}

test "however other games leave the consoles, a good build is never blamed, and the work ends" (
  order: List<ConsoleNumber>,
  passes: [FewPasses; 4],
  good_one: BuildNumber,
  symptom: Ending,
) {
  var rack = working_rack(), stuck = Set<ConsoleId>()
  for asked in passes { _ = add_build(edit rack, passes: asked) }
  good = BuildId(good_one)
  for console in order + List.filled_by(800, turn => ConsoleNumber(turn % 4)) {
    // The other games always pass, and then no other program does until the console is cycled.
    id = ConsoleId(console)
    job = rack.consoles[id].job
    is_game = job is some(:run(build)) and build != good
    ending = if stuck.has(id) and job != :power_cycle and not is_game { symptom } else { :all_well }
    rack.apply(next_event(rack, id, ending) else continue)
    if is_game { stuck.add(id) }
    if job == :power_cycle or (job == :check and ending.of_other is :passed) {
      stuck.swap_remove(id)
    }

    expect verdicts.judge(rack, good, "A") is not :blamed(_, _)
  }

  for id in [a1, a2, a3, b1] {
    expect rack.consoles[id].standing is :in_service and next_job(rack, id) is none
  }
}

test "whatever ails a console, it comes back if a power cycle cures that" (
  turns: List<(ConsoleNumber, Ending)>,
) {
  var rack = working_rack(), ailments = Map<ConsoleId, Ending>()
  for _ in 0..4 { _ = add_build(edit rack, allowance: 3) }
  for (console, ending) in turns
      + List.filled_by(400, turn => (ConsoleNumber(turn % 4), Ending.all_well)) {
    // Once a job has gone wrong, every program there ends the same way until a good boot.
    id = ConsoleId(console)
    is_booting = rack.consoles[id].job == :power_cycle
    fate = if is_booting { ending } else { ailments.get(id) else ending }
    event = next_event(rack, id, fate) else continue
    rack.apply(event)
    :finished(_, _, outcome) = event else continue
    if outcome is not :passed {
      ailments[id] = fate
    } else if is_booting {
      ailments.swap_remove(id)
    }
  }

  expect rack.consoles.all(console => console.standing is :in_service)
}
