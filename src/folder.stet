// The rack's data folder. Each build's files are named after it, as AUTHOR.TITLE.DIGEST.
import io
import runtime
import system
import ./names { BuildName }

pub data Folder { top: Path }

pub fn Folder.journal(self) -> Path { "{@top}/journal" }

pub fn Folder.inbox(self) -> Path { "{@top}/inbox" }

// Shelvings wait here too. The folder is named after the older kind of request.
pub fn Folder.requests(self) -> Path { "{@top}/retests" }

// A build is kept for good, since a withdrawal may reopen it at any time.
pub fn Folder.store(self, name: BuildName, image: [u8]) {
  claim if succeeds {
    any io.save(_, contents, durable) returned _ { contents == image and durable }
  }

  io.make_folders("{@top}/builds")
  io.save("{@top}/builds/{name.text()}", image)
}

pub data BadFile { reason: Text }

// Fails unless the file reads back as what was submitted.
pub fn Folder.read_stored(self, name: BuildName) -> List<u8> fails BadFile {
  lost = BadFile { reason: "the file of {name.text()} is missing or damaged" }
  image = read_build("{@top}/builds/{name.text()}") catch e {
    if e.reason is :missing { fail lost }
    fail BadFile { reason: "the file of {name.text()} can't be read: {e}" }
  }

  if not name.matches(image) { fail lost }
  image
}

pub fn Folder.report(self, name: BuildName) -> Path {
  "{@top}/reports/{name.author}/{name.title}.{name.digest}.txt"
}

// A report that's already right is left alone, so its date says when it last changed. It isn't
// synced, since each worker makes every report again from the journal.
pub fn Folder.update_report(self, name: BuildName, report: Str) {
  path = @report(name)
  if io.stat(path)?.size == report.size and io.read(path) == report.bytes { return }
  io.make_folders("{@top}/reports/{name.author}")
  io.save(path, report, durable: false)
}

// Returns the oldest file first, and leaves out hidden ones, which are still being saved.
pub fn list_waiting(folder: Path) -> List<Text> {
  entries = io.list(folder) catch io.Error { reason: :missing, .. } { return [] }
  entries
    .filter(entry => entry.stat.kind is :file and not entry.name.starts_with("."))
    .sorted_by(entry => entry.stat.modified)
    .map(entry => entry.name)
}

// A build that was accepted may be of any size up to half of the worker's memory. A larger file
// mustn't end the worker by using that up.
pub fn max_build_bytes() -> Int {
  memory = runtime.read(:memory_limit) else return system.no_limit
  memory / 2
}

pub fn read_build(path: Path) -> List<u8> { io.read(path, max_bytes: max_build_bytes()) }
