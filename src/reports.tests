import ./stories {
  a1, a2, a3, add_build, b1, check, do_job, fail_on_good_console, retest, shelve, working_rack,
}

test "a report gives each revision's verdict, and the runs behind it" {
  var rack = working_rack()
  build = add_build(edit rack)
  do_job(edit rack, a1, :run(build), :hung("no progress after 3"))
  check(edit rack, a1, :failed("bad RAM"))
  for console in [a2, a3] { fail_on_good_console(edit rack, build, console) }
  do_job(edit rack, b1, :run(build), :interrupted)
  check(edit rack, b1, :passed)
  do_job(edit rack, b1, :run(build), :passed)
  expect for_author(rack, build) == """
    comet, by ann (build {rack.builds[build].name.digest})
    Power cycles used: 2 of 10

    Revision A: blamed. It failed on a2 and a3, and both then passed the known good program.
      - On a1 it hung: no progress after 3 (doesn't count, as a1 was later withdrawn)
      - On a2 it failed: oops (a2 then passed the known good program)
      - On a3 it failed: oops (a3 then passed the known good program)

    Revision B: passed
      - On b1 it was interrupted (doesn't count)
      - On b1 it passed

    """
}

test "an inconclusive verdict says what it's waiting for" {
  var rack = working_rack()
  build = add_build(edit rack)
  expect why_inconclusive(rack, build, "B") == "It's waiting for its turn."
  rack.apply(:started(b1, :run(build)))
  expect why_inconclusive(rack, build, "B") == "It's running now."
  rack.apply(:finished(b1, :run(build), :failed("oops")))
  expect why_inconclusive(rack, build, "B") == "A console that it failed on is being checked."
  check(edit rack, b1, :passed)
  expect why_inconclusive(rack, build, "B") == "No console of this revision is left to try."
  check(edit rack, b1, :hung("stuck"))
  expect why_inconclusive(rack, build, "B") == "It's waiting for a withdrawn console to return."

  fail_on_good_console(edit rack, build, a1)
  do_job(edit rack, a2, :run(build), :passed)
  expect why_inconclusive(rack, build, "A").starts_with("It passed on one console, but failed")
}

test "a build waits its turn on a suspect, but never for a console that's been removed" {
  var rack = working_rack()
  other = add_build(edit rack)
  do_job(edit rack, b1, :run(other), :failed("oops"))
  build = add_build(edit rack)
  expect why_inconclusive(rack, build, "B") == "It's waiting for its turn."
  rack.apply(:removed(b1))
  expect why_inconclusive(rack, build, "B") == "No console of this revision is left to try."
}

test "the allowance isn't used up while a run may still end cleanly" {
  var rack = working_rack()
  build = add_build(edit rack, allowance: 1)
  rack.apply(:started(a1, :run(build)))
  expect why_inconclusive(rack, build, "B") == "It's waiting for its turn."
  rack.apply(:finished(a1, :run(build), :hung("stuck")))
  expect why_inconclusive(rack, build, "B") == "It has used up its power cycles."
}

test "a game can't put control characters in its report" {
  var rack = working_rack()
  build = add_build(edit rack)
  do_job(edit rack, a1, :run(build), :failed("x\rRevision A: passed"))
  expect not for_author(rack, build).contains("\r")
}

test "a build that asks for several passes is shown their count, and a line for each console" {
  var rack = working_rack()
  build = add_build(edit rack, passes: 5)
  do_job(edit rack, a1, :run(build), :passed)
  do_job(edit rack, a2, :run(build), :lost("bad load"))
  for console in [a1, a3, a1] { do_job(edit rack, console, :run(build), :passed) }
  fail_on_good_console(edit rack, build, a1)
  for _ in 0..5 { do_job(edit rack, b1, :run(build), :passed) }
  expect for_author(rack, build) == """
    comet, by ann (build {rack.builds[build].name.digest})
    Power cycles used: 1 of 10

    Revision A: inconclusive. It's waiting for its turn.
      Passes: 4 of 5
      - On a1 it passed 3 times
      - On a2 it was lost: bad load (doesn't count)
      - On a3 it passed
      - On a1 it failed: oops (a1 then passed the known good program)

    Revision B: passed
      Passes: 5 of 5
      - On b1 it passed 5 times

    """

  expect overview(rack).ends_with("1 of 10       inconclusive (4/5)  passed (5/5)\n")
  fail_on_good_console(edit rack, build, a3)
  expect overview(rack).ends_with("1 of 10       blamed (4/5)  passed (5/5)\n")
}

test "a build that's short of passes is told the real reason" {
  var rack = working_rack()
  build = add_build(edit rack, allowance: 1, passes: 2)
  for console in [a1, b1] { do_job(edit rack, console, :run(build), :passed) }
  expect why_inconclusive(rack, build, "A") == "It's waiting for its turn."
  check(edit rack, b1, :hung("stuck"))
  expect why_inconclusive(rack, build, "B") == "It's waiting for a withdrawn console to return."
  check(edit rack, b1, :passed)
  fail_on_good_console(edit rack, build, b1)
  expect why_inconclusive(rack, build, "B") == "No console of this revision is left to try."
  rack.apply(:file_lost(build))
  expect why_inconclusive(rack, build, "A").starts_with("The rack has lost its file")
  rack.apply(:file_restored(build))
  do_job(edit rack, a1, :run(build), :lost("bad load"))
  expect why_inconclusive(rack, build, "A") == "It has used up its power cycles."
}

test "a shelved build's report and status say so, until it's retested" {
  var rack = working_rack()
  build = add_build(edit rack)
  other = add_build(edit rack)
  for console in [a1, a2] {
    do_job(edit rack, console, :run(build), :hung("stuck"))
    check(edit rack, console, :passed)
  }

  before = (overview(rack), for_author(rack, build), for_author(rack, other))
  shelve(edit rack, build)
  expect for_author(rack, build) == """
    comet, by ann (build {rack.builds[build].name.digest})
    Power cycles used: 2 of 10
    Shelved. A retest starts it again.

    Revision A: blamed. It failed on a1 and a2, and both then passed the known good program.
      - On a1 it hung: stuck (a1 then passed the known good program)
      - On a2 it hung: stuck (a2 then passed the known good program)

    Revision B: inconclusive. It was shelved.

    """

  expect overview(rack).contains("  2 of 10, shelved  blamed        inconclusive\n")
  expect overview(rack).count("shelved") == 1 and for_author(rack, other) == before.2
  retest(edit rack, build)
  expect (overview(rack), for_author(rack, build), for_author(rack, other)) == before
}

test "a shelved build is never said to be waiting, or asked for, and its other reasons stand" {
  var rack = working_rack()
  build = add_build(edit rack, allowance: 2)
  fail_on_good_console(edit rack, build, a1)
  do_job(edit rack, a2, :run(build), :passed)
  rack.apply(:started(b1, :run(build)))
  shelve(edit rack, build)
  expect why_inconclusive(rack, build, "A").starts_with("It passed on one console, but failed")
  expect why_inconclusive(rack, build, "B") == "It's running now."
  rack.apply(:finished(b1, :run(build), :hung("stuck")))
  expect why_inconclusive(rack, build, "B") == "A console that it failed on is being checked."
  check(edit rack, b1, :passed)
  expect why_inconclusive(rack, build, "B") == "No console of this revision is left to try."
  check(edit rack, b1, :hung("stuck"))
  expect why_inconclusive(rack, build, "B") == "It was shelved."

  check(edit rack, b1, :passed)
  retest(edit rack, build)
  do_job(edit rack, b1, :run(build), :lost("bad load"))
  shelve(edit rack, build)
  expect why_inconclusive(rack, build, "B") == "It has used up its power cycles."
  rack.apply(:file_lost(build))
  expect why_inconclusive(rack, build, "B") == "It was shelved."
}
