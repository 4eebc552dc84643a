// The proof that no build costs more power cycles than its allowance. The rack only counts the runs
// that may need one. This counts the power cycles themselves.
import ./history
import ./rack { BuildId, ConsoleId, Event, Rack }

// How often the power was cycled as the next thing after a run of the build, however that ended.
pub spec fn cycles_spent(events: [Event], build: BuildId) -> Int {
  event = events.last() else return 0
  earlier = events[..events.size - 1]
  is_for_build = event is :started(console, :power_cycle)
    and history.latest(earlier, console) is some(:finished(_, :run(id), _))
    and id == build

  cycles_spent(earlier, build) + Int(is_for_build)
}

pub proof fn is_never_exceeded(rack: Rack) {
  claim every id: BuildId, build in rack.builds { cycles_spent(rack.events, id) <= build.allowance }

  prove every id: BuildId, _ in rack.builds {
    cycles_spent(rack.events, id) <= history.unclean_runs(rack.events, id)
  } by {
    unclean_runs_cover_every_cycle(rack.events, id, rack.consoles.size, rack.builds.size)
  }
}

// The build is running on the console with this number, or has left it in need of a power cycle.
spec fn may_need_cycle(events: [Event], build: BuildId, number: Int) -> Bool {
  index = u32.of(number) else return false
  match history.latest(events, ConsoleId(index)) {
    some(:started(_, :run(id))) => id == build
    some(:finished(_, :run(id), :hung(_) | :lost(_) | :interrupted)) => id == build
    else => false
  }
}

spec fn cycles_to_come(events: [Event], build: BuildId, consoles: Size) -> Int {
  range_list(0, consoles).count(at => may_need_cycle(events, build, at))
}

proof fn unclean_runs_cover_every_cycle(
  events: [Event],
  build: BuildId,
  consoles: Size,
  builds: Size,
) {
  require history.is_orderly(events)
  require every event in events { history.is_in_range(event, consoles, builds) }
  claim cycles_spent(events, build) + cycles_to_come(events, build, consoles)
    <= history.unclean_runs(events, build)

  event = events.last() else return
  earlier = events[..events.size - 1]
  unclean_runs_cover_every_cycle(earlier, build, consoles, builds)

  // An event changes what's to come on its own console alone.
  if event is :removed(id) | :returned(id) | :started(id, _) | :finished(id, _, _) {
    count_differs_at(
      range_list(0, consoles),
      Int(id),
      at => may_need_cycle(earlier, build, at),
      at => may_need_cycle(events, build, at),
    )
  }
}
