// Takes builds from the inbox, and the retests and shelvings that have been asked for.
import error
import io
import tasks
import ./folder { Folder }
import ./inbox { Inbox, Stamp, Submission }
import ./ledger { Ledger }
import ./logging { log }
import ./names { BuildName }
import ./rack { Allowance, Passes }
import ./requests { Place, Request, RequestQueue }

const poll_interval = 1s

// The files in the inbox that were read, and weren't the builds that they're named for.
pub type Strays = Map<Submission, Stamp>

// Takes the requests that are waiting, which need their builds to arrive first. Any trouble is left
// for `watch` to meet again and report.
pub fn catch_up(folder: Folder, allowance: Allowance, max_allowance: Allowance) -> Strays {
  claim never uses Inbox.remove except [take_one]
  claim never uses RequestQueue.remove except [take_request]

  var strays = Strays()
  waiting = RequestQueue.of(folder).list() catch _ { return strays }
  if waiting.is_empty() { return strays }
  take_all(folder, allowance, edit strays, _ => {})
  take_requests(RequestQueue.of(folder), max_allowance, _ => {})
  strays
}

// Runs until it's canceled. A file that can't be taken stays where it is, and is tried again.
pub fn watch(folder: Folder, allowance: Allowance, max_allowance: Allowance, found: Strays) {
  claim never uses Inbox.remove except [take_one]
  claim never uses RequestQueue.remove except [take_request]

  var strays = copy found
  var complaints = Set<Text>()
  loop {
    var new_complaints = Set<Text>()
    take_all(folder, allowance, edit strays, complaint => new_complaints.add("inbox: {complaint}"))
    take_requests(
      RequestQueue.of(folder),
      max_allowance,
      complaint => new_complaints.add("retests: {complaint}"),
    )
    if tasks.is_canceled() { return }
    for complaint in new_complaints.difference(complaints) { log(complaint) }

    complaints = new_complaints
    if tasks.sleep(poll_interval) is not :woke { return }
  }
}

fn take_all(folder: Folder, allowance: Allowance, edit strays: Strays, complain: fn(Text)) {
  files = Inbox.of(folder).list() catch e { return complain("{e}") }
  for file in files {
    if Submission.parse(file) is none { complain(not_submitted(file)) }
  }

  waiting = files.filter_map(Submission.parse)
  listed = Set.of(waiting)
  strays.retain((stray, _) => listed.has(stray))
  for submissions in group_by_build(waiting) {
    // Whichever of its files is taken first, the build mustn't arrive with too few passes.
    passes =
      submissions.map(submission => submission.passes).max() else panic("a group isn't empty")
    for submission in submissions {
      if not tasks.yield_now() { return }
      take_one(folder, submission, passes, allowance, edit strays) catch failure {
        match failure {
          io.Error(e) => complain("{e}")
          NotSubmitted(_) => complain(not_submitted(submission.file_name()))
          error.Error(e) => fail e  // The journal can't be written.
        }
      }
    }
  }
}

// A build has a file for each number of passes that was asked, and is as old as the latest.
fn group_by_build(oldest_first: [Submission]) -> List<List<Submission>> {
  oldest_first.reversed().group_by(submission => submission.build).values().reversed()
}

data NotSubmitted {}

fn not_submitted(file: Str) -> Text { "{file} is ignored, as `rack submit` didn't write it" }

// Each step is safe to repeat, and the inbox's copy goes last, so a crash can't lose the build.
fn take_one(
  folder: Folder,
  submission: Submission,
  passes: Passes,
  allowance: Allowance,
  edit strays: Strays,
) {
  require passes >= submission.passes
  claim before Inbox.remove(_, removed) {
    removed == submission
      and Folder.store(name: removed.build) returned _
      and Ledger.accept(name: removed.build, passes: passes) returned _
  }

  claim before Folder.store(_, stored, image) { stored.matches(image) }
  claim before Ledger.accept(accepted, given, asked) {
    Folder.store(name: accepted) returned _ and given == allowance and asked == passes
  }

  inbox = Inbox.of(folder)

  // The stamp comes first, so that a change during the read is seen next time.
  stamp = inbox.stamp(submission) else return

  // A file that was copied in by hand may be incomplete, and mustn't be blamed for that.
  if strays.get(submission) == stamp or not inbox.is_genuine(submission) {
    strays[submission] = stamp
    fail NotSubmitted {}
  }

  name = submission.build
  image = inbox.read(submission)
  if not name.matches(image) { fail NotSubmitted {} }  // It has changed since that look.
  folder.store(name, image)
  Ledger.accept(name, allowance, passes)
  inbox.remove(submission)
  log("{name.text()} arrived")
}

// No request is taken while an earlier one for its build may still be waiting.
fn take_requests(queue: RequestQueue, max_allowance: Allowance, complain: fn(Text)) {
  // A listing can miss a file that's saved meanwhile, and yet show a later one. So a request has to
  // be in two, of which the second has all that came before it.
  seen = Set.of(queue.list() catch e { return complain("{e}") })
  if seen.is_empty() { return }
  files = queue.list() catch e { return complain("{e}") }

  var held_up = Set<BuildName>()
  for file in files {
    if not tasks.yield_now() { return }
    place = Place.parse(file) else {
      complain(not_requested(file))
      continue
    }

    if not seen.has(file) { held_up.add(place.build) }
    if held_up.has(place.build) { continue }
    contents = queue.read(file) catch e {
      complain("{e}")
      held_up.add(place.build)
      continue
    }

    request = contents else {
      complain(not_requested(file))
      continue
    }

    take_request(queue, request, max_allowance) catch failure {
      match failure {
        io.Error(e) => complain("{e}")  // It was taken, and only its file is left.
        NotArrived(_) => complain("{file} is waiting for its build to arrive")
        error.Error(e) => fail e  // The journal can't be written.
      }
    }
  }
}

fn not_requested(file: Str) -> Text {
  "{file} is ignored, as `rack retest` or `rack shelve` didn't write it"
}

data NotArrived {}

// The file goes last, so a crash can't lose the request. The ledger knows it if it's met again.
fn take_request(queue: RequestQueue, request: Request, max_allowance: Allowance) {
  claim before RequestQueue.remove(_, removed) {
    match removed.wish {
      :retest(retest) => last Ledger.retest(removed.build, retest, _) returned answer
        and answer is :taken | :taken_before
      :shelve(id) =>
        last Ledger.shelve(removed.build, id) returned answer and answer is :taken | :taken_before
    }
  }

  claim before Ledger.retest(_, _, most) { most == max_allowance }

  receipt = match request.wish {
    :retest(retest) => Ledger.retest(request.build, retest, max_allowance)
    :shelve(id) => Ledger.shelve(request.build, id)
  }

  match receipt {
    :no_such_build => fail NotArrived {}
    :taken_before => {}
    :taken => log_taken(request, max_allowance)
  }

  queue.remove(request)
}

fn log_taken(request: Request, max_allowance: Allowance) {
  name = request.build.text()
  :retest(retest) = request.wish else return log("{name} was shelved")
  log("the retest of {name} was taken")
  if retest.allowance > max_allowance {
    asked = "{name} asked for an allowance of {retest.allowance}"
    log("{asked}, which counts as the maximum of {max_allowance} (--max-allowance)")
  }
}
