// The rack's data folder. Each build's files are named after it, as AUTHOR.TITLE.DIGEST.
import io
import ./names { BuildName }

pub data Folder { top: Path }

// Builds wait here for the worker, so they can be submitted whether or not it's running.
pub fn Folder.inbox(self) -> Path { "{@top}/inbox" }

pub fn Folder.journal(self) -> Path { "{@top}/journal" }

pub fn Folder.submit(self, name: BuildName, image: [u8]) {
  io.make_folders(@inbox())
  io.save("{@inbox()}/{name.text()}", image)
}
