// What's claimed of every Rack. Most of it ties the fields to the events, in history.stet's terms.
// None of this is built.
part of rack

spec fn ids_are_in_range(rack: Rack) -> Bool {
  every event in rack.events {
    history.is_in_range(event, rack.consoles.size, rack.builds.size)
  }
    and every console in rack.consoles {
      if console.job is some(:run(build)) { Int(build) < rack.builds.size }
    }
    and every console in rack.consoles {
      if console.just_failed is some(build) { Int(build) < rack.builds.size }
    }
}

// No build arrives twice, for a second allowance, and no console can pass for two.
spec fn names_are_unique(rack: Rack) -> Bool {
  every id: BuildId, build in rack.builds { rack.build_ids.get(build.name) == id }
    and every name, id in rack.build_ids {
      Int(id) < rack.builds.size and rack.builds[id].name == name
    }
    and every at, console in rack.consoles {
      every earlier in 0..at { rack.consoles[earlier].name != console.name }
    }
}

// Each console has the name that it was added with, the revision that it was last given, and the
// state that its events have left it in.
spec fn consoles_match_events(rack: Rack) -> Bool {
  history.additions(rack.events).size == rack.consoles.size
    and every at, event in history.additions(rack.events) {
      event is :added(name, _) and name == rack.consoles[at].name
    }
    and every id: ConsoleId, console in rack.consoles {
      history.revision(rack.events, id) == console.revision
        and matches_events(console, id, rack.events)
        and matches_latest_event(console, id, rack.events)
        and matches_starts(console, id, rack.events)
    }
}

spec fn matches_events(console: GameConsole, id: ConsoleId, events: [Event]) -> Bool {
  checked = console.last_passed_check
  withdrawn = console.last_withdrawal
  checked <= events.size
    and (checked == 0 or history.is_passed_check(events[checked - 1], id))
    and every at in checked..events.size { not history.is_passed_check(events[at], id) }
    and withdrawn <= events.size
    and (withdrawn == 0 or history.is_withdrawal(events[withdrawn - 1], id))
    and every at in withdrawn..events.size { not history.is_withdrawal(events[at], id) }
    and if console.standing is :in_service {
      checked > 0 and every at in checked..events.size { not history.casts_doubt(events[at], id) }
    } else {
      checked == 0 or any at in checked..events.size { history.casts_doubt(events[at], id) }
    }
}

spec fn matches_latest_event(console: GameConsole, id: ConsoleId, events: [Event]) -> Bool {
  console.job == history.current_job(events, id)
    and console.just_failed == history.just_failed(events, id)
    and console.check_said_fail == history.check_said_fail(events, id)
    and (console.standing is :removed) == history.is_removed(events, id)
    and (not history.is_idle(events, id)
      or console.needs_power_cycle != history.is_ready(events, id))
    and (console.standing is not :withdrawn or console.job is not some(:run(_)))
    and (not console.is_midway_back() or history.has_just_booted(events, id))
}

spec fn matches_starts(console: GameConsole, id: ConsoleId, events: [Event]) -> Bool {
  every build: BuildId {
    console.has_run_no_build_but(build) == every at in console.last_passed_check..events.size {
      not history.starts_another_build(events[at], build, id)
    }
  }
}

// Each build has the name that it arrived with, and the highest allowance and the most passes that
// it has been given. Its file, its retests and its shelvings are as the events say.
spec fn builds_match_events(rack: Rack) -> Bool {
  history.arrivals(rack.events).size == rack.builds.size
    and every at, event in history.arrivals(rack.events) {
      event is :arrived(name, _) | :arrived_asking(name, _, _) and name == rack.builds[at].name
    }
    and every id: BuildId, build in rack.builds {
      build.allowance == history.allowance(rack.events, id)
        and build.passes_asked == history.passes_asked(rack.events, id)
        and build.has_file != history.is_file_lost(rack.events, id)
        and build.is_shelved == history.is_shelved(rack.events, id)
        and every retest: Name {
          build.retests.has(retest) == history.has_retest(rack.events, id, retest)
        }
        and every shelving: Name {
          build.shelvings.has(shelving) == rack.events.has(:shelved(id, shelving))
        }
    }
}

// The builds have all the runs that have ended, and no others.
spec fn runs_match_events(rack: Rack) -> Bool {
  every at, event in rack.events {
    if event is :finished(_, :run(id), _) {
      any run in rack.builds[id].runs { run.ended == at + 1 }
    }
  }
    and every id: BuildId, build in rack.builds {
      every run in build.runs { is_recorded(run, id, rack.events) }
        and history.passes(rack.events, id)
          == build.runs.filter(run => run.outcome is :passed).map(run => run.console)
        and build.last_retest <= rack.step
        and every console: ConsoleId {
          history.losses(rack.events, id, console) == build.losses_on(console)
        }
    }
}

spec fn is_recorded(run: Run, build: BuildId, events: [Event]) -> Bool {
  1 <= run.ended <= events.size
    and events[run.ended - 1] is :finished(console, :run(id), outcome)
    and console == run.console
    and id == build
    and outcome == run.outcome
}

// No build ever has more runs that may need a power cycle than its allowance. Its uncleared FAILs
// include each one that awaits its check.
spec fn cycles_match_events(rack: Rack) -> Bool {
  every id: BuildId, build in rack.builds {
    build.unclean_runs == history.unclean_runs(rack.events, id)
      and build.unclean_runs <= build.allowance
      and build.uncleared_fails == history.uncleared_fails(rack.events, id)
      and build.uncleared_fails >= unchecked_fails(rack.consoles, id)
  }
}

spec fn unchecked_fails(consoles: [GameConsole], build: BuildId) -> Int {
  consoles.count(console => console.just_failed == build)
}

// No request for passes is ever undone by a later one.
spec fn no_request_is_undone(rack: Rack) -> Bool {
  every at, event in history.arrivals(rack.events) {
    if event is :arrived_asking(_, _, asked) { asked <= rack.builds[at].passes_asked }
  }
    and every event in rack.events {
      match event {
        :resubmitted(id, asked) => asked <= rack.builds[id].passes_asked
        :retested(id, retest) => retest.passes <= rack.builds[id].passes_asked
        else => true
      }
    }
}

// A run counts for its console's revision, which is still the one that it had when it ran.
spec fn runs_keep_their_revisions(rack: Rack) -> Bool {
  every at, event in rack.events {
    if event is :started(id, :run(_)) {
      rack.consoles[id].has_passed_check()
        and history.revision(rack.events[..at], id) == rack.consoles[id].revision
    }
  }
}
