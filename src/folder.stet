// The rack's data folder. Each build's files are named after it, as AUTHOR.TITLE.DIGEST.
import io
import ./names { BuildName }

pub data Folder { top: Path }

pub fn Folder.journal(self) -> Path { "{@top}/journal" }

// Builds wait in the inbox, so they can be submitted whether or not the worker is running.
pub fn Folder.submit(self, name: BuildName, image: [u8]) {
  claim if succeeds {
    any io.save(_, contents, durable) returned _ { contents == image and durable }
  }

  io.make_folders("{@top}/inbox")
  io.save("{@top}/inbox/{name.text()}", image)
}

// Returns the oldest file first, and leaves out hidden ones, which are still being saved.
pub fn Folder.list_inbox(self) -> List<Text> {
  entries = io.list("{@top}/inbox") catch io.Error { reason: :missing, .. } { return [] }
  entries
    .filter(entry => entry.stat.kind is :file and not entry.name.starts_with("."))
    .sorted_by(entry => entry.stat.modified)
    .map(entry => entry.name)
}

pub fn Folder.read_from_inbox(self, name: BuildName) -> List<u8> {
  io.read("{@top}/inbox/{name.text()}")
}

pub fn Folder.remove_from_inbox(self, name: BuildName) { io.remove("{@top}/inbox/{name.text()}") }

// A build is kept for good, since a withdrawal may reopen it at any time.
pub fn Folder.store(self, name: BuildName, image: [u8]) {
  claim if succeeds {
    any io.save(_, contents, durable) returned _ { contents == image and durable }
  }

  io.make_folders("{@top}/builds")
  io.save("{@top}/builds/{name.text()}", image)
}

// Returns none if the file is missing, or is no longer what was submitted.
pub fn Folder.read_stored(self, name: BuildName) -> List<u8>? {
  image = io.read("{@top}/builds/{name.text()}") catch io.Error { reason: :missing, .. } {
    return none
  }

  if name.matches(image) { image } else { none }
}

pub fn Folder.report(self, name: BuildName) -> Path {
  "{@top}/reports/{name.author}/{name.title}.{name.digest}.txt"
}

// A report that's already right is left alone, so its date says when it last changed. It isn't
// synced, since each worker makes every report again from the journal.
pub fn Folder.update_report(self, name: BuildName, report: Str) {
  path = @report(name)
  if io.exists(path) and io.read(path) == report.bytes { return }
  io.make_folders("{@top}/reports/{name.author}")
  io.save(path, report, durable: false)
}
