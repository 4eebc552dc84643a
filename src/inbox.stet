// Builds wait in the inbox, so they can be submitted whether or not the worker is running.
import file_details
import io
import sha256 { Sha256 }
import system { FileTime }
import tasks
import ./folder { Folder, list_waiting, max_build_bytes, read_build }
import ./names { BuildName }
import ./rack { Passes }

pub data Submission { build: BuildName, passes: Passes }

// The passes are in the file's name, so they're saved in one step with the build, and a later
// submission with fewer can't overwrite them.
pub fn Submission.file_name(self) -> Text {
  if @passes == 1 { @build.text() } else { "{@build.text()}.{@passes}" }
}

// Returns none for any name that `file_name` doesn't give.
pub fn Submission.parse(file: Str) -> Submission? {
  if BuildName.parse(file) is some(build) { return Submission { build, passes: 1 } }
  (name, some(digits)) = file.cut_last('.') else return none
  build = try BuildName.parse(name)
  submission = Submission { build, passes: try Passes.of(try digits.to_int()) }
  if submission.file_name() == file { submission } else { none }
}

pub type Inbox { path: Path }

pub fn Inbox.of(folder: Folder) -> Inbox { Inbox { path: folder.inbox() } }

fn Inbox.path_of(self, submission: Submission) -> Path { "{@path}/{submission.file_name()}" }

pub fn Inbox.submit(self, submission: Submission, image: [u8]) {
  claim if succeeds {
    any io.save(_, contents, durable) returned _ { contents == image and durable }
  }

  io.make_folders(@path)
  io.save(@path_of(submission), image)
}

pub fn Inbox.list(self) -> List<Text> { list_waiting(@path) }

pub fn Inbox.read(self, submission: Submission) -> List<u8> { read_build(@path_of(submission)) }

// Differs once a file has been changed or replaced. `cp -p` can put `modified` back, but not
// `changed`.
pub data Stamp { inode: Int, size: Int, modified: FileTime, changed: FileTime }

// Returns none if the file is gone.
pub fn Inbox.stamp(self, submission: Submission) -> Stamp? {
  file = try file_details.metadata(@path_of(submission), follow: true)
  Stamp { inode: file.inode, size: file.size, modified: file.modified, changed: file.changed }
}

// Whether the file is the build that it's named for. It's read in pieces, as a stray may be huge.
pub fn Inbox.is_genuine(self, submission: Submission) -> Bool {
  file = file_details.open_regular_file(@path_of(submission))
  if file.size() > max_build_bytes() { fail file.error(:too_large) }
  var hash = Sha256.new()
  file.read_with(piece => {
    if not tasks.yield_now() { fail file.error(:canceled) }
    hash.add(piece)
  })

  submission.build.digest == names.digest_of(hash.digest())
}

// A file that only has the build's name doesn't count. One that can't be read now may be the build.
pub fn Inbox.has_build(self, name: BuildName) -> Bool {
  for submission in @list().filter_map(Submission.parse) {
    if submission.build != name { continue }
    may_be_build = @is_genuine(submission) catch e { e.reason is not :missing }
    if may_be_build { return true }
  }

  false
}

pub fn Inbox.remove(self, submission: Submission) { io.remove(@path_of(submission)) }

test "a submission's file is named after its build and its passes" {
  submission = Submission {
    build: BuildName.of_image("ann", "comet", "abc"),
    passes: each(1, 2, 100),
  }

  expect Submission.parse(submission.file_name()) == submission
  expect Submission.parse("ann.comet.ba7816bf8f01.{each("0", "1", "05", "+5", "101", "")}") is none
}
