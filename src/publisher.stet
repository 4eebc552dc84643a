// Keeps each author's report files in step with the ledger.
import tasks
import ./folder { Folder }
import ./ledger { Ledger }
import ./logging { log }
import ./rack { BuildId }

// One event can change any report, so each round looks at them all. The pause bounds that cost.
const pause = 1s
const retry_delay = 1m

pub type Publisher { folder: Folder, written: Map<BuildId, Text> = Map() }

pub fn Publisher.new(folder: Folder) -> Publisher { Publisher { folder } }

// Runs until it's canceled.
pub fn Publisher.keep_up(edit self) {
  while not tasks.is_canceled() {
    seen = Ledger.step()
    timeout = if @publish_all() { forever } else { retry_delay }
    _ = tasks.sleep(pause)
    _ = ledger.changed.wait_until(timeout, () => Ledger.step() != seen)
  }
}

// Returns false if some report couldn't be written. That mustn't stop the others, or the rack.
pub fn Publisher.publish_all(edit self) -> Bool {
  var is_complete = true
  for at in 0..Ledger.build_count() {
    if not tasks.yield_now() { return false }
    @publish(BuildId(at)) catch e {
      if is_complete and not tasks.is_canceled() { log("a report can't be written: {e}") }

      is_complete = false
    }
  }

  is_complete
}

fn Publisher.publish(edit self, build: BuildId) {
  report = Ledger.report(build)
  if @written.get(build) == report { return }
  @folder.update_report(Ledger.build_name(build), report)
  @written[build] = report
}
