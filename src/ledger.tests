import codec
import system { Disks, FakeDisk, FakeLog }
import ./stories { a1, a2, add_build, working_rack }

with Fs, Disk, Disks, FileInfo, FileControl = FakeDisk.new(), Log = FakeLog.new()

const comet = BuildId(0)

// Cuts the power, and opens the ledger as the next worker would.
fn restart() -> Keeper {
  Disk.restart(0)
  open(Folder { top: "data" })
}

// Leaves a journal in which a1 and a2 are in service, and a1 is running a build.
fn start_a_run() {
  var keeper = restart()
  for id in keeper.line_up([("a1", "A"), ("a2", "A")]) {
    for job in [Job.power_cycle, :check] {
      expect keeper.start(id, job)
      keeper.finish(id, job, :passed)
    }
  }

  keeper.accept(BuildName.of_image("ann", "comet", "abc"), 1, passes: 1)
  expect keeper.start(a1, :run(comet))
  expect not keeper.start(a2, :run(comet))
}

test "a run that a restart interrupts keeps the cycle that it took" {
  start_a_run()
  var keeper = restart()
  expect keeper.line_up([("a2", "A"), ("a1", "A")]) == [a2, a1]
  keeper.accept(keeper.build_name(comet), 10, passes: 1)
  expect keeper.next_job(a1) == :power_cycle and keeper.next_job(a2) is none
}

test "a restart forgets neither a check for a crosscheck, nor another build's run since it" {
  start_a_run()
  var keeper = restart()
  keeper.finish(a1, :run(comet), :failed("oops"))
  expect keeper.start(a1, :check)
  keeper.finish(a1, :check, :passed)
  keeper.accept(keeper.build_name(comet), 1, passes: 2)
  keeper.accept(BuildName.of_image("ann", "maze", "abc"), 1, passes: 1)
  for job in [Job.check, :run(comet), :run(BuildId(1)), :check, :run(comet)] {
    _ = take keeper
    keeper = restart()
    _ = keeper.line_up([("a1", "A"), ("a2", "A")])
    expect keeper.start(a2, job)
    keeper.finish(a2, job, :passed)
  }
}

test "a retest is taken once, under the maximum of the worker that takes it" {
  start_a_run()
  var keeper = restart()
  name = keeper.build_name(comet)
  retest = Retest { id: "first", passes: 3, allowance: 50 }
  expect keeper.retest(BuildName.of_image("ann", "maze", "abc"), retest, 5) == :no_such_build
  expect keeper.retest(name, retest, 5) == :taken
  _ = take keeper
  keeper = restart()
  expect keeper.retest(name, retest, 30) == :taken_before

  // Neither lower numbers nor a lower maximum take anything away.
  lower = Retest { id: "second", passes: 2, allowance: each(1, 50) }
  expect keeper.retest(name, lower, 2) == :taken
  expect keeper.rack.builds[comet].allowance == 5 and keeper.rack.builds[comet].passes_asked == 3
}

test "a shelving outlasts a restart, and is taken once, even if it changed nothing" {
  start_a_run()
  var keeper = restart()
  name = keeper.build_name(comet)
  keeper.finish(a1, :run(comet), :passed)
  expect keeper.shelve(BuildName.of_image("ann", "maze", "abc"), "first") == :no_such_build
  expect keeper.shelve(name, "first") == :taken and keeper.shelve(name, "second") == :taken
  _ = take keeper
  keeper = restart()
  keeper.accept(name, 10, passes: 2)
  expect not keeper.start(a1, :run(comet))

  retest = Retest { id: "third", passes: 1, allowance: 1 }
  expect keeper.retest(name, retest, 30) == :taken
  expect keeper.shelve(name, each("first", "second")) == :taken_before
  expect keeper.next_job(a1) == :run(comet)

  expect keeper.shelve(name, "fourth") == :taken
  expect keeper.retest(name, retest, 30) == :taken_before and keeper.next_job(a1) is none
}

test "a build that an older worker recorded asks for one pass, and can be retested" {
  var rack = working_rack()
  arrival = codec.from_hex("c220fd836c2df9ac2cf545636f6d65744c62613738313662663866303143616e6e03")
  expect arrival is some(record) and replay(edit rack, record)
  stories.do_job(edit rack, a1, :run(comet), :passed)
  expect reports.overview(rack).contains("ann.comet.ba7816bf8f01  0 of 3        passed  ")
  stories.retest(edit rack, comet, passes: 2)
  expect reports.overview(rack).contains("0 of 3        inconclusive (1/2)  ")
}

test "a check that says FAIL is followed by a power cycle, wherever the restarts come" {
  start_a_run()
  var keeper = restart()
  keeper.finish(a1, :run(comet), :failed("oops"))
  for (job, outcome) in [
    (Job.check, Outcome.failed("bad RAM")),
    (:power_cycle, :passed),
    (:power_cycle, :passed),  // A restart came before the check.
  ] {
    _ = take keeper
    keeper = restart()
    _ = keeper.line_up([("a1", "A"), ("a2", "A")])
    expect keeper.start(a1, job)
    keeper.finish(a1, job, outcome)
  }

  expect keeper.start(a1, :check)
  keeper.finish(a1, :check, :passed)
  expect keeper.console(a1).standing == :in_service and keeper.rack.cycles_used(comet) == 1
}

type Ending = passes | says_fail | hangs | worker_dies
data Attempt { ending: Ending, then_restart: Bool }

// A stop can last for any time, so a power cycle from before it counts for nothing.
test "a withdrawn console's check comes straight after one power cycle by the same worker" (
  attempts: List<Attempt>,
) {
  var keeper = restart(), has_just_booted = false
  _ = keeper.line_up([("a1", "A")])
  opening = [Ending.passes, :hangs].map(ending => Attempt { ending, then_restart: false })
  for attempt in opening + attempts.first_items(12) {
    job = keeper.next_job(a1) else return
    if keeper.console(a1).standing is :withdrawn { expect (job is :check) == has_just_booted }
    expect keeper.start(a1, job)
    match attempt.ending {
      :passes => keeper.finish(a1, job, :passed)
      :says_fail => keeper.finish(a1, job, :failed("bad RAM"))
      :hangs => keeper.finish(a1, job, :hung("stuck"))
      :worker_dies => {}
    }

    has_just_booted = job is :power_cycle and attempt.ending is :passes
    if attempt.then_restart or attempt.ending is :worker_dies {
      _ = take keeper
      keeper = restart()
      _ = keeper.line_up([("a1", "A")])
      has_just_booted = false
    }
  }
}

test "a console that's no longer listed is removed, and can return" {
  start_a_run()
  var keeper = restart()
  _ = keeper.line_up([("a2", "A")])
  expect keeper.console(a1).standing == :removed and keeper.console(a2).standing == :in_service
  _ = keeper.line_up([("a1", "A"), ("a2", "A")])
  expect keeper.console(a1).standing == :withdrawn
}

test "a console that has passed a check can't change its revision" {
  start_a_run()
  var keeper = restart()
  expect keeper.line_up([("a1", "B")]) fails RevisionChanged { console: "a1", was: "A" }
  expect keeper.console(a2).standing == :in_service
}

test "a record that isn't a possible event is refused" {
  var rack = Rack.new()
  expect not replay(edit rack, "nonsense")
  expect not replay(edit rack, bytes.encode(Event.started(a1, :check)))
}

test "an older journal is read, though its runs went on past the cycles that FAILs now hold" {
  var rack = working_rack()
  job = Job.run(add_build(edit rack, allowance: 1))
  for event in [
    Event.started(a1, job),
    :finished(a1, job, :failed("oops")),
    :started(a2, job),
    :finished(a2, job, :failed("oops")),
  ] {
    expect replay(edit rack, bytes.encode(event))
  }
}

test "an older journal is read, with its blame, though no check came before its crosscheck" {
  var rack = working_rack()
  job = Job.run(add_build(edit rack))
  for console in [a1, a2] {
    for (done, outcome) in [
      (job, Outcome.hung("stuck")),
      (:power_cycle, :passed),
      (:check, :passed),
    ] {
      expect replay(edit rack, bytes.encode(Event.started(console, done)))
      expect replay(edit rack, bytes.encode(Event.finished(console, done, outcome)))
    }
  }

  expect reports.overview(rack).contains("2 of 10       blamed")
}

test "an older journal is read, though its checks that said FAIL had no power cycle between them" {
  var rack = working_rack()
  for outcome in [
    Outcome.failed("bad RAM"),
    :failed("bad RAM"),
    each(:passed, :failed("bad RAM")),
  ] {
    expect replay(edit rack, bytes.encode(Event.started(a1, :check)))
    expect replay(edit rack, bytes.encode(Event.finished(a1, :check, outcome)))
    expect schedule.next_job(rack, a1) == if outcome is :passed { none } else { :power_cycle }
  }
}

type Board = a | b | c
type LastJob = no_job | failed_check | unfinished_check | passed_check
data Listing { board: Board, last_job: LastJob }

// Each start lists up to two consoles, each with a revision, and leaves it after some job.
test "a revision follows the list until its console passes a check, and then it's fixed" (
  starts: List<(Listing?, Listing?)>,
) {
  var fixed = Map<Name, Name>()
  for (first, second) in starts.first_items(8) {
    var list = List<(Name, Name)>(), last_jobs = List<LastJob>()
    for (name, entry) in [(Name("x1"), first), (Name("x2"), second)] {
      some(listing) = entry else continue
      list.push((name, listing.board.name))
      last_jobs.push(listing.last_job)
    }

    var keeper = restart()
    if list.any(((name, revision)) => fixed.get(name) is some(was) and was != revision) {
      step = keeper.step()
      expect keeper.line_up(list) fails RevisionChanged { .. }
      expect keeper.step() == step
      continue
    }

    for at, id in keeper.line_up(list) {
      (name, revision) = list[at]
      expect keeper.console(id).revision == revision
      if last_jobs[at] is :no_job { continue }
      if keeper.start(id, :power_cycle) { keeper.finish(id, :power_cycle, :passed) }
      if not keeper.start(id, :check) { continue }
      if last_jobs[at] is :failed_check { keeper.finish(id, :check, :failed("bad RAM")) }
      if last_jobs[at] is :passed_check {
        keeper.finish(id, :check, :passed)
        fixed[name] = revision
      }
    }

    keeper.accept(BuildName.of_image("ann", "comet", "abc"), 1, passes: 1)
    shown = Set.of(fixed.values() + list.map(entry => entry.1))
    for board in Board.all {
      expect keeper.report(comet).contains("Revision {board.name}:") == shown.has(board.name)
    }
  }
}
