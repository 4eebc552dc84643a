// The rack's data folder. Each build's files are named after it, as AUTHOR.TITLE.DIGEST.
import bytes
import file_details
import io
import runtime
import sha256 { Sha256 }
import system { FileTime }
import tasks
import ./names { BuildName }
import ./requests { Place, Request, Submission, Turn }

// A request is four names and two numbers. A stray file mustn't use up the worker's memory.
const max_request_bytes = 4096

pub data Folder { top: Path }

pub fn Folder.journal(self) -> Path { "{@top}/journal" }

fn Folder.in_inbox(self, submission: Submission) -> Path { "{@top}/inbox/{submission.file_name()}" }

// Builds wait in the inbox, so they can be submitted whether or not the worker is running.
pub fn Folder.submit(self, submission: Submission, image: [u8]) {
  claim if succeeds {
    any io.save(_, contents, durable) returned _ { contents == image and durable }
  }

  io.make_folders("{@top}/inbox")
  io.save(@in_inbox(submission), image)
}

pub fn Folder.list_inbox(self) -> List<Text> { list_waiting("{@top}/inbox") }

// Returns the oldest file first, and leaves out hidden ones, which are still being saved.
fn list_waiting(folder: Path) -> List<Text> {
  entries = io.list(folder) catch io.Error { reason: :missing, .. } { return [] }
  entries
    .filter(entry => entry.stat.kind is :file and not entry.name.starts_with("."))
    .sorted_by(entry => entry.stat.modified)
    .map(entry => entry.name)
}

pub fn Folder.read_from_inbox(self, submission: Submission) -> List<u8> {
  read_build(@in_inbox(submission))
}

// Differs once a file has been changed or replaced. `cp -p` can put `modified` back, but not
// `changed`.
pub data Stamp { inode: Int, size: Int, modified: FileTime, changed: FileTime }

// Returns none if the file is gone.
pub fn Folder.stamp_in_inbox(self, submission: Submission) -> Stamp? {
  file = try file_details.metadata(@in_inbox(submission), follow: true)
  Stamp { inode: file.inode, size: file.size, modified: file.modified, changed: file.changed }
}

// Whether the file is the build that it's named for. It's read in pieces, as a stray may be huge.
pub fn Folder.is_genuine(self, submission: Submission) -> Bool {
  file = file_details.open_regular_file(@in_inbox(submission))
  if file.size() > max_build_bytes() { fail file.error(:too_large) }
  var hash = Sha256.new()
  file.read_with(piece => {
    if not tasks.yield_now() { fail file.error(:canceled) }
    hash.add(piece)
  })

  submission.build.digest == names.digest_of(hash.digest())
}

// A file that only has the build's name doesn't count. One that can't be read now may be the build.
pub fn Folder.has_in_inbox(self, name: BuildName) -> Bool {
  for submission in @list_inbox().filter_map(Submission.parse) {
    if submission.build != name { continue }
    may_be_build = @is_genuine(submission) catch e { e.reason is not :missing }
    if may_be_build { return true }
  }

  false
}

// A build that was accepted may be of any size up to half of the worker's memory. A larger file
// mustn't end the worker by using that up.
fn max_build_bytes() -> Int {
  memory = runtime.read(:memory_limit) else return system.no_limit
  memory / 2
}

fn read_build(path: Path) -> List<u8> { io.read(path, max_bytes: max_build_bytes()) }

pub fn Folder.remove_from_inbox(self, submission: Submission) { io.remove(@in_inbox(submission)) }

// Retests and shelvings wait for the worker too. Their folder is named after the older kind.
pub fn Folder.ask(self, request: Request) {
  claim if succeeds {
    any io.save(_, contents, durable) returned _ { contents == bytes.encode(request) and durable }
  }

  io.make_folders("{@top}/retests")
  io.save("{@top}/retests/{request.file_name()}", bytes.encode(request))
}

// This needs no lock. An earlier request is either listed here or already taken, and two that are
// made at once may share a turn.
pub fn Folder.next_turn(self, build: BuildName) -> Turn {
  files = io.list_names("{@top}/retests") catch io.Error { reason: :missing, .. } { return 0 }
  requests.next_turn(build, files.filter_map(Place.parse))
}

// Returns each build's requests in their turns.
pub fn Folder.list_requests(self) -> List<Text> {
  list_waiting("{@top}/retests").sorted_by(file => Place.parse(file)?.turn else 0)
}

// Returns none if neither `rack retest` nor `rack shelve` wrote the file.
pub fn Folder.read_request(self, file: Str) -> Request? {
  contents = io.read(
    "{@top}/retests/{file}",
    max_bytes: max_request_bytes,
  ) catch io.Error { reason: :too_large, .. } {
    return none
  }

  request = try bytes.try_decode<Request>(contents)
  if request.file_name() == file { request } else { none }
}

pub fn Folder.remove_request(self, request: Request) {
  io.remove("{@top}/retests/{request.file_name()}")
}

// A build is kept for good, since a withdrawal may reopen it at any time.
pub fn Folder.store(self, name: BuildName, image: [u8]) {
  claim if succeeds {
    any io.save(_, contents, durable) returned _ { contents == image and durable }
  }

  io.make_folders("{@top}/builds")
  io.save("{@top}/builds/{name.text()}", image)
}

pub data BadFile { reason: Text }

// Fails unless the file reads back as what was submitted.
pub fn Folder.read_stored(self, name: BuildName) -> List<u8> fails BadFile {
  lost = BadFile { reason: "the file of {name.text()} is missing or damaged" }
  image = read_build("{@top}/builds/{name.text()}") catch e {
    if e.reason is :missing { fail lost }
    fail BadFile { reason: "the file of {name.text()} can't be read: {e}" }
  }

  if not name.matches(image) { fail lost }
  image
}

pub fn Folder.report(self, name: BuildName) -> Path {
  "{@top}/reports/{name.author}/{name.title}.{name.digest}.txt"
}

// A report that's already right is left alone, so its date says when it last changed. It isn't
// synced, since each worker makes every report again from the journal.
pub fn Folder.update_report(self, name: BuildName, report: Str) {
  path = @report(name)
  if io.stat(path)?.size == report.size and io.read(path) == report.bytes { return }
  io.make_folders("{@top}/reports/{name.author}")
  io.save(path, report, durable: false)
}
