import ./rack { Outcome }
import ./stories { a1, a2, a3, add_build, b1, check, do_job, fail_on_good_console, working_rack }

test "a pass speaks only for its own revision" {
  var rack = working_rack()
  build = add_build(edit rack)
  do_job(edit rack, a1, :run(build), :passed)
  expect judge(rack, build, "A") == :passed and judge(rack, build, "B") == :inconclusive
}

test "a build is blamed once both consoles that it failed on have passed a check" {
  var rack = working_rack()
  build = add_build(edit rack)
  do_job(edit rack, a1, :run(build), :hung("stuck"))
  do_job(edit rack, a2, :run(build), :failed("oops"))
  expect judge(rack, build, "A") == :inconclusive
  check(edit rack, a1, :passed)
  expect judge(rack, build, "A") == :inconclusive
  check(edit rack, a2, :passed)
  expect judge(rack, build, "A") == :blamed(a1, a2)
}

test "a second failure on the same console, or on another revision, isn't enough" {
  var rack = working_rack()
  build = add_build(edit rack)
  fail_on_good_console(edit rack, build, a1)
  fail_on_good_console(edit rack, build, each(a1, b1))
  expect judge(rack, build, each("A", "B")) == :inconclusive
}

test "a run that's lost or interrupted isn't a failure" {
  var rack = working_rack()
  build = add_build(edit rack)
  fail_on_good_console(edit rack, build, a1)
  do_job(edit rack, a2, :run(build), each(Outcome.lost("bad load"), :interrupted))
  check(edit rack, a2, :passed)
  expect judge(rack, build, "A") == :inconclusive
}

test "a withdrawal reopens a failure for good, and another console can settle it" {
  var rack = working_rack()
  build = add_build(edit rack)
  for console in [a1, a2] { fail_on_good_console(edit rack, build, console) }
  if each(true, false) {
    check(edit rack, a1, :failed("bad RAM"))
  } else {
    rack.apply(:removed(a1))
    rack.apply(:returned(a1))
  }

  expect judge(rack, build, "A") == :inconclusive
  check(edit rack, a1, :passed)
  expect judge(rack, build, "A") == :inconclusive
  fail_on_good_console(edit rack, build, a3)
  expect judge(rack, build, "A") == :blamed(a2, a3)
}

test "a pass outweighs a failure only once that's put down to its console" {
  var rack = working_rack()
  build = add_build(edit rack)
  fail_on_good_console(edit rack, build, a1)
  do_job(edit rack, a2, :run(build), :passed)
  expect judge(rack, build, "A") == :inconclusive
  check(edit rack, a1, :hung("stuck"))
  expect judge(rack, build, "A") == :passed
}

test "a build passes once it has the passes that were asked, on any consoles of the revision" {
  var rack = working_rack()
  build = add_build(edit rack, passes: 3)
  for console in [a1, b1, a1] { do_job(edit rack, console, :run(build), :passed) }
  expect judge(rack, build, "A") == :inconclusive
  do_job(edit rack, a2, :run(build), :passed)
  expect judge(rack, build, "A") == :passed and judge(rack, build, "B") == :inconclusive

  // A withdrawal takes no pass away, but a request for more reopens the verdict.
  check(edit rack, a1, :failed("bad RAM"))
  expect judge(rack, build, "A") == :passed
  rack.apply(:resubmitted(build, 4))
  expect judge(rack, build, "A") == :inconclusive
}
