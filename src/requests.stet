// What an author has asked for, as it waits in the data folder for the worker.
import bytes { Bytes }
import codec
import ./names { BuildName, Name }
import ./rack { Allowance, Passes, Retest }

pub data Submission { build: BuildName, passes: Passes }

// The passes are in the file's name, so they're saved in one step with the build, and a later
// submission with fewer can't overwrite them.
pub fn Submission.file_name(self) -> Text {
  if @passes == 1 { @build.text() } else { "{@build.text()}.{@passes}" }
}

// Returns none for any name that `file_name` doesn't give.
pub fn Submission.parse(file: Str) -> Submission? {
  if BuildName.parse(file) is some(build) { return Submission { build, passes: 1 } }
  (name, some(digits)) = file.cut_last('.') else return none
  build = try BuildName.parse(name)
  submission = Submission { build, passes: try Passes.of(try digits.to_int()) }
  if submission.file_name() == file { submission } else { none }
}

pub type Wish = retest(Retest) | shelve(id: Name)

pub data Request { build: BuildName, wish: Wish }

pub Request is Bytes {
  is_saved = true
  version = 2

  fn upgrade(take old: RetestRequest) -> Request {
    Request { build: old.build, wish: :retest(old.retest) }
  }
}

// This is what `rack retest` wrote before builds could be shelved.
data RetestRequest { build: BuildName, retest: Retest }

pub RetestRequest is Bytes

claim every request: Request { bytes.try_decode<Request>(bytes.encode(request)) == request }

pub fn new_id() -> Name {
  Name.of(codec.hex(Random.bytes(16))) else panic("hex digits make a name")
}

fn Wish.id(self) -> Name {
  match self {
    :retest(retest) => retest.id
    :shelve(id) => id
  }
}

// Each request has a file of its own, so none can overwrite another.
pub fn Request.file_name(self) -> Text { "{@build.text()}.{@wish.id()}" }

test "a submission's file is named after its build and its passes" {
  submission = Submission {
    build: BuildName.of_image("ann", "comet", "abc"),
    passes: each(1, 2, 100),
  }

  expect Submission.parse(submission.file_name()) == submission
  expect Submission.parse("ann.comet.ba7816bf8f01.{each("0", "1", "05", "+5", "101", "")}") is none
}
