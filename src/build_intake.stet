// Takes the builds in the inbox into the ledger.
import error
import io
import tasks
import ./folder { Folder }
import ./inbox { Inbox, Submission }
import ./ledger { Ledger }
import ./logging { log }
import ./rack { Allowance, Passes }
import ./strays { Strays }

pub fn take_builds(folder: Folder, allowance: Allowance, edit strays: Strays, complain: fn(Text)) {
  files = Inbox.of(folder).list() catch e { return complain("{e}") }
  for file in files {
    if Submission.parse(file) is none { complain(not_submitted(file)) }
  }

  waiting = files.filter_map(Submission.parse)
  strays.forget_all_but(waiting)
  for submissions in group_by_build(waiting) {
    // Whichever of its files is taken first, the build mustn't arrive with too few passes.
    passes =
      submissions.map(submission => submission.passes).max() else panic("a group isn't empty")
    for submission in submissions {
      if not tasks.yield_now() { return }
      take_build(folder, submission, passes, allowance, edit strays) catch failure {
        match failure {
          io.Error(e) => complain("{e}")
          NotSubmitted(_) => complain(not_submitted(submission.file_name()))
          error.Error(e) => fail e  // The journal can't be written.
        }
      }
    }
  }
}

// A build has a file for each number of passes that was asked, and is as old as the latest.
fn group_by_build(oldest_first: [Submission]) -> List<List<Submission>> {
  oldest_first.reversed().group_by(submission => submission.build).values().reversed()
}

data NotSubmitted {}

fn not_submitted(file: Str) -> Text { "{file} is ignored, as `rack submit` didn't write it" }

// Each step is safe to repeat, and the inbox's copy goes last, so a crash can't lose the build.
fn take_build(
  folder: Folder,
  submission: Submission,
  passes: Passes,
  allowance: Allowance,
  edit strays: Strays,
) {
  require passes >= submission.passes
  claim before Inbox.remove(_, removed) {
    removed == submission
      and Folder.store(name: removed.build) returned _
      and Ledger.accept(name: removed.build, passes: passes) returned _
  }

  claim before Folder.store(_, stored, image) { stored.matches(image) }
  claim before Ledger.accept(accepted, given, asked) {
    Folder.store(name: accepted) returned _ and given == allowance and asked == passes
  }

  inbox = Inbox.of(folder)
  image = match strays.examine(inbox, submission) {
    :gone => return
    :stray => fail NotSubmitted {}
    :build(contents) => contents
  }

  name = submission.build
  folder.store(name, image)
  Ledger.accept(name, allowance, passes)
  inbox.remove(submission)
  log("{name.text()} arrived")
}
