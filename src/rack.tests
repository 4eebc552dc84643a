import ./stories { a1, a2, a3, add_build, check, do_job, working_rack }

test "a new console needs a power cycle and a check" {
  var rack = Rack.new()
  rack.apply(:added("a1", "A"))
  expect not rack.allows(:started(a1, :check))
  do_job(edit rack, a1, :power_cycle, :passed)
  expect rack.consoles[a1].standing == :suspect
  do_job(edit rack, a1, :check, :passed)
  expect rack.consoles[a1].standing == :in_service
}

test "a console that doesn't pass its check is withdrawn until it does" {
  var rack = working_rack()
  check(edit rack, a1, each(Outcome.failed("bad RAM"), :hung("stuck"), :lost("bad load")))
  expect rack.consoles[a1].standing == :withdrawn
  check(edit rack, a1, :interrupted)
  expect rack.consoles[a1].standing == :withdrawn
  check(edit rack, a1, :passed)
  expect rack.consoles[a1].standing == :in_service
}

test "a console that doesn't come back from a power cycle is withdrawn, and needs another" {
  var rack = Rack.new()
  rack.apply(:added("a1", "A"))
  do_job(edit rack, a1, :power_cycle, :interrupted)
  expect rack.consoles[a1].standing == :suspect
  do_job(edit rack, a1, :power_cycle, :lost("no answer"))
  expect rack.consoles[a1].standing == :withdrawn and rack.consoles[a1].needs_power_cycle
}

test "a removed console does nothing, and returns as a withdrawn one" {
  var rack = working_rack()
  rack.apply(:removed(a1))
  expect not rack.allows(:started(a1, each(Job.check, :power_cycle)))
  rack.apply(:returned(a1))
  expect rack.consoles[a1].standing == :withdrawn and rack.allows(:started(a1, :power_cycle))
}

test "events that make no sense aren't allowed" {
  var rack = working_rack()
  expect not rack.allows(:added("a1", "B")) and not rack.allows(:revised(a1, "B"))
  expect not rack.allows(:started(ConsoleId(9), :check))
  expect not rack.allows(:finished(a1, :check, :passed))
  expect not rack.allows(:returned(a1))

  rack.apply(:started(a1, :check))
  expect not rack.allows(:started(a1, :check)) and not rack.allows(:removed(a1))
  expect not rack.allows(:finished(a1, :power_cycle, :passed))
}

test "any run but a pass makes its console a suspect, which gets no build until it's checked" {
  var rack = working_rack()
  build = add_build(edit rack)
  outcome = each(Outcome.failed("oops"), :hung("stuck"), :lost("bad load"), :interrupted)
  do_job(edit rack, a1, :run(build), outcome)
  expect rack.consoles[a1].standing == :suspect and not rack.allows(:started(a1, :run(build)))
  check(edit rack, a1, :passed)
  expect rack.allows(:started(a1, :run(build)))
}

test "runs that overlap can't take more cycles than the allowance" {
  var rack = working_rack()
  build = add_build(edit rack, allowance: 2)
  for console in [a1, a2] { rack.apply(:started(console, :run(build))) }
  expect not rack.allows(:started(a3, :run(build)))

  rack.apply(:finished(a1, :run(build), :hung("stuck")))
  expect not rack.allows(:started(a3, :run(build)))
  rack.apply(:finished(a2, :run(build), :failed("oops")))
  expect rack.allows(:started(a3, :run(build)))
}

test "a build can't arrive again for a fresh allowance" {
  var rack = working_rack()
  build = add_build(edit rack)
  expect not rack.allows(:arrived(rack.builds[build].name, 10))
  expect not rack.allows(:arrived_asking(rack.builds[build].name, 10, 5))
}

test "a start that only an older worker would make is allowed, though today's rules forbid it" {
  var rack = working_rack()
  build = add_build(edit rack, allowance: 1)
  do_job(edit rack, a1, :run(build), :failed("oops"))
  check(edit rack, a1, :failed("bad RAM"))
  (console, job) = each((a1, Job.check), (a2, Job.run(build)))
  expect rack.allows(:started(console, job)) and not rack.can_start(console, job)
}
