// Lets one console at a time read a build's stored file. Every idle console is offered the same
// build, and the file has to be read before the run can start. So without this, they'd all read it.
import tasks
import ./rack { BuildId }

const turn_ended = tasks.Notify.new()

pub shared port Readers = Turns { begin, end }

pub type Turns { being_read: Set<BuildId> = Set() }

pub fn Turns.new() -> Turns { Turns {} }

fn Turns.begin(edit self, build: BuildId) -> Bool { @being_read.add(build) }

fn Turns.end(edit self, build: BuildId) {
  @being_read.swap_remove(build)
  turn_ended.wake_all()
}

// A turn lasts until it's dropped.
pub unique type Turn { build: BuildId } cleanup Readers.end(build)

// Each build has its own line, so a file that's slow to read holds up no other. Returns none only
// if the task is canceled.
pub fn wait_for_turn(build: BuildId) -> Turn? {
  if turn_ended.wait_until(forever, () => Readers.begin(build)) { Turn { build } } else { none }
}
