// Examples of each rule for choosing a job. drawn_stories.tests tries them all together.
import ./rack { Outcome }
import ./stories {
  a1, a2, a3, add_build, b1, check, do_job, fail_on_good_console, retest, shelve, working_rack,
}
import ./verdicts

// Expects the console's next job to be a check, which it passes, and returns the job after that.
fn job_after_check(edit rack: Rack, console: ConsoleId) -> Job? {
  expect next_job(rack, console) == :check
  do_job(edit rack, console, :check, :passed)
  next_job(rack, console)
}

test "a build runs on each revision at once, but on one console of each" {
  var rack = working_rack()
  first = add_build(edit rack)
  second = add_build(edit rack)
  rack.apply(:started(a1, :run(first)))
  expect next_job(rack, a1) is none
  expect next_job(rack, a2) == :run(second) and next_job(rack, b1) == :run(first)
}

test "a hang is crosschecked while its console is cycled and checked" {
  var rack = working_rack()
  build = add_build(edit rack)
  do_job(edit rack, a1, :run(build), :hung("stuck"))
  expect next_job(rack, a1) == :power_cycle and job_after_check(edit rack, a2) == :run(build)
  do_job(edit rack, a1, :power_cycle, :passed)
  expect next_job(rack, a1) == :check
  do_job(edit rack, a1, :check, :passed)
  expect next_job(rack, a1) is none
}

test "a crosscheck needs a check that's later than the failure, and no other build since" {
  var rack = working_rack()
  build = add_build(edit rack, passes: 5)
  other = add_build(edit rack)
  check(edit rack, a2, :passed)
  do_job(edit rack, a1, :run(build), each(Outcome.failed("oops"), :hung("stuck")))
  expect job_after_check(edit rack, a2) == :run(build)
  do_job(edit rack, a2, :run(build), :passed)

  // The other build now has the fewest passes, and isn't being crosschecked.
  expect next_job(rack, a2) == :run(other)
  do_job(edit rack, a2, :run(other), :passed)
  expect job_after_check(edit rack, a2) == :run(build)
  do_job(edit rack, a2, :run(build), :passed)
  expect next_job(rack, a2) == :run(build)
}

test "a run is no crosscheck if the failure was on another revision, was lost or is reopened" {
  var rack = working_rack()
  build = add_build(edit rack)
  fail_on_good_console(edit rack, build, b1)
  do_job(edit rack, a1, :run(build), each(Outcome.lost("bad load"), :interrupted))
  expect next_job(rack, a3) == :run(build)
  do_job(edit rack, a2, :run(build), :hung("stuck"))
  check(edit rack, a2, :hung("stuck"))
  expect next_job(rack, a3) == :run(build)
}

test "a console chooses afresh after its check for a crosscheck, which costs no build anything" {
  var rack = working_rack()
  build = add_build(edit rack)
  newer = add_build(edit rack)
  fail_on_good_console(edit rack, build, a1)
  expect next_job(rack, a2) == :check and job_after_check(edit rack, a3) == :run(build)
  rack.apply(:started(a2, :check))
  rack.apply(:started(a3, :run(build)))
  outcome = each(Outcome.passed, :failed("bad RAM"), :hung("stuck"), :lost("bad load"))
  rack.apply(:finished(a2, :check, outcome))
  if outcome is :passed {
    expect next_job(rack, a2) == :run(newer)
  } else {
    expect rack.consoles[a2].standing == :withdrawn and next_job(rack, a2) == :power_cycle
  }

  expect rack.cycles_used(build) == 0 and rack.cycles_used(newer) == 0
}

test "a blamed build is run again only when a failure is reopened" {
  var rack = working_rack()
  build = add_build(edit rack)
  for console in [a1, a2] { fail_on_good_console(edit rack, build, console) }
  expect next_job(rack, a3) is none
  check(edit rack, a1, :failed("bad RAM"))
  expect job_after_check(edit rack, a3) == :run(build) and next_job(rack, a2) is none
}

test "two failures on one console still call for a crosscheck" {
  var rack = working_rack()
  build = add_build(edit rack)
  for _ in 0..2 { fail_on_good_console(edit rack, build, a1) }
  expect job_after_check(edit rack, a2) == :run(build)
}

test "a reopened failure goes before newer builds, if it has a power cycle to spare" {
  (allowance, gets_a_run) = each((3, true), (2, false))
  var rack = working_rack()
  reopened = add_build(edit rack, allowance)
  for console in [a1, a2] {
    do_job(edit rack, console, :run(reopened), :hung("stuck"))
    check(edit rack, console, :passed)
  }

  newer = add_build(edit rack)
  check(edit rack, a1, :failed("bad RAM"))
  for console in [a1, a3] { check(edit rack, console, :passed) }
  expect next_job(rack, each(a1, a3)) == :run(if gets_a_run { reopened } else { newer })
}

test "a FAIL holds its build's last cycle until the check, and gets it back only if that passes" {
  (outcome, gets_a_run) = each(
    (Outcome.passed, true),
    (Outcome.failed("bad RAM"), false),
    (Outcome.hung("stuck"), false),
    (Outcome.interrupted, false),
  )
  var rack = working_rack()
  build = add_build(edit rack, allowance: 1)
  do_job(edit rack, a1, :run(build), :failed("oops"))
  expect next_job(rack, a2) is none and rack.cycles_used(build) == 0
  check(edit rack, a2, :passed)
  check(edit rack, a1, outcome)
  expect (next_job(rack, a2) == :run(build)) == gets_a_run

  // No later check changes that.
  check(edit rack, a1, :passed)
  expect rack.cycles_used(build) == Int(not gets_a_run)
}

test "a console that has lost a build twice leaves it to the others" {
  var rack = working_rack()
  build = add_build(edit rack)
  for _ in 0..2 {
    expect next_job(rack, a1) == :run(build)
    do_job(edit rack, a1, :run(build), :lost("bad load"))
    check(edit rack, a1, :passed)
  }

  expect next_job(rack, a1) is none and next_job(rack, a2) == :run(build)
}

test "a build is run until it has its passes, on one console at a time" {
  var rack = working_rack()
  build = add_build(edit rack, allowance: 1, passes: 3)
  for console in [a1, a1, a2] {
    expect next_job(rack, console) == :run(build)
    rack.apply(:started(console, :run(build)))
    expect next_job(rack, a3) is none
    rack.apply(:finished(console, :run(build), :passed))
  }

  expect next_job(rack, each(a1, a2, a3)) is none and next_job(rack, b1) == :run(build)
}

test "a long test goes on after one failure, on the other consoles, and ends at the second" {
  var rack = working_rack()
  build = add_build(edit rack, passes: 5)
  do_job(edit rack, a1, :run(build), :passed)
  fail_on_good_console(edit rack, build, a1)
  expect next_job(rack, a1) is none and job_after_check(edit rack, a2) == :run(build)
  do_job(edit rack, a2, :run(build), :passed)
  fail_on_good_console(edit rack, build, a2)
  expect verdicts.judge(rack, build, "A") == :blamed(a1, a2) and next_job(rack, a3) is none
}

test "the build with the fewest passes on the revision goes first, and the oldest on a tie" {
  var rack = working_rack()
  long = add_build(edit rack, passes: 100)
  for _ in 0..2 { do_job(edit rack, a1, :run(long), :passed) }
  newcomer = add_build(edit rack, passes: 4)
  for build in [newcomer, newcomer, long, newcomer, long, newcomer, long, long] {
    expect next_job(rack, a2) == :run(build) and next_job(rack, b1) == :run(long)
    do_job(edit rack, a2, :run(build), :passed)
  }
}

test "a retest forgives the runs that were lost before it, until the console loses two more" {
  var rack = working_rack()
  build = add_build(edit rack)
  do_job(edit rack, b1, :run(build), :lost("bad load"))
  check(edit rack, b1, :passed)
  for _ in 0..2 {
    retest(edit rack, build)
    for _ in 0..2 {
      expect next_job(rack, b1) == :run(build)
      do_job(edit rack, b1, :run(build), :lost("bad load"))
      check(edit rack, b1, :passed)
    }

    rack.apply(:resubmitted(build, rack.builds[build].passes_asked + 1))
    expect next_job(rack, b1) is none
  }

  expect rack.cycles_used(build) == 5
}

test "a retest reopens a pass, but not blame" {
  var rack = working_rack()
  build = add_build(edit rack)
  for console in [a1, a2] { fail_on_good_console(edit rack, build, console) }
  do_job(edit rack, b1, :run(build), :passed)
  retest(edit rack, build, passes: 2, allowance: 20)
  expect verdicts.judge(rack, build, "A") == :blamed(a1, a2) and next_job(rack, a3) is none
  expect verdicts.judge(rack, build, "B") == :inconclusive and next_job(rack, b1) == :run(build)
}

test "a shelved build gets no run, even on a new revision, until a retest gives it its place back" {
  var rack = working_rack()
  build = add_build(edit rack)
  do_job(edit rack, a1, :run(build), :hung("stuck"))
  for _ in 0..each(1, 2) { shelve(edit rack, build) }
  rack.apply(:resubmitted(build, 2))
  c1 = ConsoleId(rack.consoles.size)
  rack.apply(:added("c1", "C"))
  for fresh in [a2, c1] { check(edit rack, fresh, :passed) }
  console = each(a2, b1, c1)
  expect next_job(rack, console) is none and not rack.allows(:started(console, :run(build)))

  newer = add_build(edit rack)
  expect next_job(rack, console) == :run(newer)
  retest(edit rack, build)
  expect next_job(rack, console) == :run(build)
  expect rack.cycles_used(build) == 1 and rack.builds[build].runs.size == 1
}

test "runs that are under way when their build is shelved count as usual" {
  var rack = working_rack()
  build = add_build(edit rack)
  fail_on_good_console(edit rack, build, a1)
  for console in [a2, b1] { rack.apply(:started(console, :run(build))) }
  shelve(edit rack, build)
  rack.apply(:finished(a2, :run(build), :hung("stuck")))
  rack.apply(:finished(b1, :run(build), :passed))
  check(edit rack, a2, :passed)
  expect verdicts.judge(rack, build, "A") == :blamed(a1, a2) and rack.cycles_used(build) == 1
  expect verdicts.judge(rack, build, "B") == :passed
}

test "a withdrawal takes the blame off a shelved build, but doesn't get it run" {
  var rack = working_rack()
  build = add_build(edit rack)
  for console in [a1, a2] { fail_on_good_console(edit rack, build, console) }
  shelve(edit rack, build)
  expect verdicts.judge(rack, build, "A") == :blamed(a1, a2)
  check(edit rack, a1, :failed("bad RAM"))
  expect verdicts.judge(rack, build, "A") == :inconclusive and next_job(rack, a3) is none
}
