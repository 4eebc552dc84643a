// A build is held back while its stored file can't be read back whole. This lets it go on once it
// can be.
import tasks
import ./folder { Folder }
import ./ledger { Ledger }
import ./logging { log }

// Each file has to be looked at once a minute, and a round of them takes time too.
const pause = 30s

// Says what's wrong with each file that's still no good, as a new worker's log doesn't have that.
pub fn look_at_start(folder: Folder) { look_at_all(folder, log) }

// Runs until it's canceled.
pub fn watch(folder: Folder) {
  while tasks.sleep(pause) is :woke {
    look_at_all(folder, _ => {})
  }
}

fn look_at_all(folder: Folder, complain: fn(Str)) {
  claim before Ledger.restore_file(restored) {
    last Ledger.build_name(restored) returned name
      and last Folder.read_stored returned image
      and name.matches(image)
  }

  for build in Ledger.held_builds() {
    if not tasks.yield_now() { return }
    name = Ledger.build_name(build)
    _ = folder.read_stored(name) catch e {
      complain(e.reason)
      continue
    }

    Ledger.restore_file(build)
    log("the file of {name.text()} is whole again")
  }
}
