// Takes builds from the inbox.
import error
import io
import system
import tasks
import ./folder { Folder }
import ./ledger { Ledger }
import ./names { BuildName }
import ./rack { Allowance }

const poll_interval = 1s

// Runs until it's canceled. A file that can't be taken stays where it is, and is tried again.
pub fn watch(folder: Folder, allowance: Allowance) {
  claim never uses Folder.remove_from_inbox except [take_one]

  var complaints = Set<Text>()
  loop {
    var new_complaints = Set<Text>()
    take_all(folder, allowance, complaint => new_complaints.add(complaint))
    if tasks.is_canceled() { return }
    for complaint in new_complaints.difference(complaints) {
      Log.line(system.unquoted_line("inbox: {complaint}"))
    }

    complaints = new_complaints
    if tasks.sleep(poll_interval) is not :woke { return }
  }
}

fn take_all(folder: Folder, allowance: Allowance, complain: fn(Text)) {
  files = folder.list_inbox() catch e { return complain("{e}") }
  for file in files {
    if not tasks.yield_now() { return }
    take_one(folder, file, allowance) catch failure {
      match failure {
        io.Error(e) => complain("{e}")
        NotSubmitted(_) => complain("{file} is ignored, as `rack submit` didn't write it")
        error.Error(e) => fail e  // The journal can't be written.
      }
    }
  }
}

data NotSubmitted {}

// Each step is safe to repeat, and the inbox's copy goes last, so a crash can't lose the build.
fn take_one(folder: Folder, file: Str, allowance: Allowance) {
  claim before Folder.remove_from_inbox(_, removed) {
    Folder.store(name: removed) returned _ and Ledger.accept(name: removed) returned _
  }

  claim before Folder.store(_, stored, image) { stored.matches(image) }
  claim before Ledger.accept(accepted, given) {
    Folder.store(name: accepted) returned _ and given == allowance
  }

  name = BuildName.parse(file) else fail NotSubmitted {}
  image = folder.read_from_inbox(name)

  // A file that was copied in by hand may be incomplete, and mustn't be blamed for that.
  if not name.matches(image) { fail NotSubmitted {} }
  folder.store(name, image)
  Ledger.accept(name, allowance)
  folder.remove_from_inbox(name)
  Log.line(system.unquoted_line("{name.text()} arrived"))
}
