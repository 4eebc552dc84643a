// A stray is a file in the inbox that isn't the build that it's named for. One that was copied in
// by hand may just be incomplete, and its build mustn't be blamed for that.
import ./inbox { Inbox, Stamp, Submission }

// The strays that have been read, so that none is read again until it changes.
pub type Strays { stamps: Map<Submission, Stamp> = Map() }

pub fn Strays.new() -> Strays { Strays {} }

pub fn Strays.forget_all_but(edit self, waiting: [Submission]) {
  listed = Set.of(waiting)
  @stamps.retain((stray, _) => listed.has(stray))
}

pub type Finding = gone | stray | build(image: List<u8>)

pub fn Strays.examine(edit self, inbox: Inbox, submission: Submission) -> Finding {
  // The stamp comes first, so that a change during the read is seen next time.
  stamp = inbox.stamp(submission) else return :gone
  if @stamps.get(submission) == stamp or not inbox.is_genuine(submission) {
    @stamps[submission] = stamp
  } else {
    // The file may have changed since that look, so the bytes that will be stored are tested too.
    image = inbox.read(submission)
    if submission.build.matches(image) { return :build(image) }
  }

  :stray
}
