// Lets one console at a time read a build's stored file. Every idle console is offered the same
// build, and the file has to be read before the run can start. So without this, they'd all read it.
import tasks
import ./rack { BuildId }

const unlocked = tasks.Notify.new()

pub shared port Readers = Locks { begin, end }

pub type Locks { being_read: Set<BuildId> = Set() }

pub fn Locks.new() -> Locks { Locks {} }

fn Locks.begin(edit self, build: BuildId) -> Bool { @being_read.add(build) }

fn Locks.end(edit self, build: BuildId) {
  @being_read.swap_remove(build)
  unlocked.wake_all()
}

// A lock lasts until it's dropped.
pub unique type Lock { build: BuildId } cleanup Readers.end(build)

// Each build has its own lock, so a file that's slow to read holds up no other. Returns none only
// if the task is canceled.
pub fn lock(build: BuildId) -> Lock? {
  if unlocked.wait_until(forever, () => Readers.begin(build)) { Lock { build } } else { none }
}
