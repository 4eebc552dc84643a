// The proof that a shelved build wears no console. The rack only keeps a flag for each build. This
// looks at the runs themselves.
import ./history
import ./rack { BuildId, Event, Rack }

spec fn is_shelving(event: Event, build: BuildId) -> Bool {
  event is :shelved(id, _) and id == build
}

spec fn is_retested_between(events: [Event], build: BuildId, from: Int, to: Int) -> Bool {
  any at in from..to { events[at] is :retested(id, _) and id == build }
}

// Between a shelving and any later start of that build, on any console, there's a retest of it.
pub proof fn no_run_until_retested(rack: Rack, build: BuildId, shelved: Int, started: Int) {
  require 0 <= shelved < started < rack.events.size
  require is_shelving(rack.events[shelved], build), history.is_start(rack.events[started], build)
  claim is_retested_between(rack.events, build, shelved, started)

  each_event_may_follow(rack.events, started)
  stays_shelved(rack.events[..started], build, shelved)
}

proof fn each_event_may_follow(events: [Event], at: Int) {
  require history.is_orderly(events), 0 <= at < events.size
  claim history.may_follow(events[..at], events[at])

  if at < events.size - 1 { each_event_may_follow(events[..events.size - 1], at) }
}

proof fn stays_shelved(events: [Event], build: BuildId, shelved: Int) {
  require 0 <= shelved < events.size, is_shelving(events[shelved], build)
  claim history.is_shelved(events, build)
    or is_retested_between(events, build, shelved, events.size)

  if shelved < events.size - 1 { stays_shelved(events[..events.size - 1], build, shelved) }
}
