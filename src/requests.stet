// What an author has asked for, as it waits in the data folder for the worker.
import ./names { BuildName }
import ./rack { Passes }

pub data Submission { build: BuildName, passes: Passes }

// The passes are in the file's name, so they're saved in one step with the build, and a later
// submission with fewer can't overwrite them.
pub fn Submission.file_name(self) -> Text {
  if @passes == 1 { @build.text() } else { "{@build.text()}.{@passes}" }
}

// Returns none for any name that `file_name` doesn't give.
pub fn Submission.parse(file: Str) -> Submission? {
  if BuildName.parse(file) is some(build) { return Submission { build, passes: 1 } }
  (name, some(digits)) = file.cut_last('.') else return none
  build = try BuildName.parse(name)
  submission = Submission { build, passes: try Passes.of(try digits.to_int()) }
  if submission.file_name() == file { submission } else { none }
}

test "a submission's file is named after its build and its passes" {
  submission = Submission {
    build: BuildName.of_image("ann", "comet", "abc"),
    passes: each(1, 2, 100),
  }

  expect Submission.parse(submission.file_name()) == submission
  expect Submission.parse("ann.comet.ba7816bf8f01.{each("0", "1", "05", "+5", "101", "")}") is none
}
