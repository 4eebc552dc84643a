// Looks for waiting builds and requests, a round at a time. A file that can't be taken stays where
// it is, and is tried again.
import tasks
import ./build_intake { take_builds }
import ./folder { Folder }
import ./logging { log }
import ./rack { Allowance }
import ./request_intake { take_requests }
import ./requests { RequestQueue }
import ./strays { Strays }

const poll_interval = 1s

pub type Intake { folder: Folder, allowance: Allowance, max_allowance: Allowance, strays: Strays }

pub fn Intake.new(folder: Folder, allowance: Allowance, max_allowance: Allowance) -> Intake {
  Intake { folder, allowance, max_allowance, strays: Strays.new() }
}

// Does one round now, if any request is waiting. Any trouble is left for `watch` to meet again and
// report.
pub fn Intake.catch_up(edit self) {
  waiting = RequestQueue.of(@folder).list() catch _ { return }
  if not waiting.is_empty() { _ = @do_round() }
}

// Runs until it's canceled. Trouble that lasts is logged only in its first round.
pub fn Intake.watch(take self) {
  var logged = Set<Text>()
  loop {
    complaints = @do_round()
    if tasks.is_canceled() { return }
    for complaint in complaints.difference(logged) { log(complaint) }

    logged = complaints
    if tasks.sleep(poll_interval) is not :woke { return }
  }
}

// Returns what went wrong. The builds go first, since a request needs its build to have arrived.
fn Intake.do_round(edit self) -> Set<Text> {
  var complaints = Set<Text>()
  queue = RequestQueue.of(@folder)
  take_builds(@folder, @allowance, edit @strays, complaint => complaints.add("inbox: {complaint}"))
  take_requests(queue, @max_allowance, complaint => complaints.add("retests: {complaint}"))
  complaints
}
