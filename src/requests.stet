// What an author has asked for, as it waits in the data folder for the worker.
import bytes { Bytes }
import codec
import error
import ./names { BuildName, Name }
import ./rack { Allowance, Passes, Retest }

pub data Submission { build: BuildName, passes: Passes }

// The passes are in the file's name, so they're saved in one step with the build, and a later
// submission with fewer can't overwrite them.
pub fn Submission.file_name(self) -> Text {
  if @passes == 1 { @build.text() } else { "{@build.text()}.{@passes}" }
}

// Returns none for any name that `file_name` doesn't give.
pub fn Submission.parse(file: Str) -> Submission? {
  if BuildName.parse(file) is some(build) { return Submission { build, passes: 1 } }
  (name, some(digits)) = file.cut_last('.') else return none
  build = try BuildName.parse(name)
  submission = Submission { build, passes: try Passes.of(try digits.to_int()) }
  if submission.file_name() == file { submission } else { none }
}

pub type Wish = retest(Retest) | shelve(id: Name)

// Orders a build's waiting requests. Their files' dates can't, as those can tie or go backward.
pub type Turn = Int where it >= 0

pub data Request { build: BuildName, wish: Wish, turn: Turn = 0 }

pub Request is Bytes {
  is_saved = true
  version = 2

  fn upgrade(take old: RetestRequest) -> Request {
    Request { build: old.build, wish: :retest(old.retest) }
  }
}

// This is what `rack retest` wrote before builds could be shelved.
data RetestRequest { build: BuildName, retest: Retest }

pub RetestRequest is Bytes

claim every request: Request { bytes.try_decode<Request>(bytes.encode(request)) == request }

pub fn new_id() -> Name {
  Name.of(codec.hex(Random.bytes(16))) else panic("hex digits make a name")
}

fn Wish.id(self) -> Name {
  match self {
    :retest(retest) => retest.id
    :shelve(id) => id
  }
}

// Each request has a file of its own, so none can overwrite another.
pub fn Request.file_name(self) -> Text {
  if @turn == 0 { "{@build.text()}.{@wish.id()}" } else { "{@build.text()}.{@wish.id()}.{@turn}" }
}

// A request's place in line is in its file's name, so that's known even if the file can't be read.
pub data Place { build: BuildName, turn: Turn }

pub fn Place.parse(file: Str) -> Place? {
  parts = file.split('.').list()
  turn: Turn = match parts {
    [_, _, _, _] => 0
    [_, _, _, _, digits] => try Turn.of(try digits.to_int())
    else => return none
  }

  Place { build: try BuildName.parse(parts[..3].join(".")), turn }
}

pub fn next_turn(build: BuildName, waiting: [Place]) -> Turn {
  claim if succeeds {
    every place in waiting { place.build != build or place.turn < result }
  }

  turns = waiting.filter(place => place.build == build).map(place => place.turn)
  latest = turns.max() else return 0
  latest.checked_add(1) else fail error.other("a waiting request's number is too high to follow")
}

test "a submission's file is named after its build and its passes" {
  submission = Submission {
    build: BuildName.of_image("ann", "comet", "abc"),
    passes: each(1, 2, 100),
  }

  expect Submission.parse(submission.file_name()) == submission
  expect Submission.parse("ann.comet.ba7816bf8f01.{each("0", "1", "05", "+5", "101", "")}") is none
}

test "a request's place can be read from its file's name" (request: Request) {
  expect Place.parse(request.file_name()) == Place { build: request.build, turn: request.turn }
}

test "no turn wraps around" {
  build = BuildName.of_image("ann", "comet", "abc")
  expect next_turn(build, [Place { build, turn: Int.max_value() }]) fails error.Error { .. }
}
