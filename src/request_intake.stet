// Takes the waiting retests and shelvings into the ledger.
import error
import io
import tasks
import ./ledger { Ledger }
import ./logging { log }
import ./names { BuildName }
import ./rack { Allowance }
import ./requests { Place, Request, RequestQueue }

// No request is taken while an earlier one for its build may still be waiting.
pub fn take_requests(queue: RequestQueue, max_allowance: Allowance, complain: fn(Text)) {
  // A listing can miss a file that's saved meanwhile, and yet show a later one. So a request has to
  // be in two, of which the second has all that came before it.
  seen = Set.of(queue.list() catch e { return complain("{e}") })
  if seen.is_empty() { return }
  files = queue.list() catch e { return complain("{e}") }

  var held_up = Set<BuildName>()
  for file in files {
    if not tasks.yield_now() { return }
    place = Place.parse(file) else {
      complain(not_requested(file))
      continue
    }

    if not seen.has(file) { held_up.add(place.build) }
    if held_up.has(place.build) { continue }
    contents = queue.read(file) catch e {
      complain("{e}")
      held_up.add(place.build)
      continue
    }

    request = contents else {
      complain(not_requested(file))
      continue
    }

    take_request(queue, request, max_allowance) catch failure {
      match failure {
        io.Error(e) => complain("{e}")  // It was taken, and only its file is left.
        NotArrived(_) => complain("{file} is waiting for its build to arrive")
        error.Error(e) => fail e  // The journal can't be written.
      }
    }
  }
}

fn not_requested(file: Str) -> Text {
  "{file} is ignored, as `rack retest` or `rack shelve` didn't write it"
}

data NotArrived {}

// The file goes last, so a crash can't lose the request. The ledger knows it if it's met again.
fn take_request(queue: RequestQueue, request: Request, max_allowance: Allowance) {
  claim before RequestQueue.remove(_, removed) {
    match removed.wish {
      :retest(retest) => last Ledger.retest(removed.build, retest, _) returned answer
        and answer is :taken | :taken_before
      :shelve(id) =>
        last Ledger.shelve(removed.build, id) returned answer and answer is :taken | :taken_before
    }
  }

  claim before Ledger.retest(_, _, most) { most == max_allowance }

  receipt = match request.wish {
    :retest(retest) => Ledger.retest(request.build, retest, max_allowance)
    :shelve(id) => Ledger.shelve(request.build, id)
  }

  match receipt {
    :no_such_build => fail NotArrived {}
    :taken_before => {}
    :taken => log_taken(request, max_allowance)
  }

  queue.remove(request)
}

fn log_taken(request: Request, max_allowance: Allowance) {
  name = request.build.text()
  :retest(retest) = request.wish else return log("{name} was shelved")
  log("the retest of {name} was taken")
  if retest.allowance > max_allowance {
    asked = "{name} asked for an allowance of {retest.allowance}"
    log("{asked}, which counts as the maximum of {max_allowance} (--max-allowance)")
  }
}
