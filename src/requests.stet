// Retests and shelvings, as they wait in the data folder for the worker.
import bytes { Bytes }
import codec
import error
import io
import ./folder { Folder, list_waiting }
import ./names { BuildName, Name }
import ./rack { Retest }

// A request is just a few names and numbers. A stray file mustn't use up the worker's memory.
const max_request_bytes = 4096

pub type Wish = retest(Retest) | shelve(id: Name)

// Orders a build's waiting requests. Their files' dates can't, as those can tie or go backward.
pub type Turn = Int where it >= 0

pub data Request { build: BuildName, wish: Wish, turn: Turn = 0 }

pub Request is Bytes {
  is_saved = true
  version = 2

  fn upgrade(take old: RetestRequest) -> Request {
    Request { build: old.build, wish: :retest(old.retest) }
  }
}

// This is what `rack retest` wrote before builds could be shelved.
data RetestRequest { build: BuildName, retest: Retest }

pub RetestRequest is Bytes

claim every request: Request { bytes.try_decode<Request>(bytes.encode(request)) == request }

pub fn new_id() -> Name {
  Name.of(codec.hex(Random.bytes(16))) else panic("hex digits make a name")
}

fn Wish.id(self) -> Name {
  match self {
    :retest(retest) => retest.id
    :shelve(id) => id
  }
}

// Each request has a file of its own, so none can overwrite another.
pub fn Request.file_name(self) -> Text {
  if @turn == 0 { "{@build.text()}.{@wish.id()}" } else { "{@build.text()}.{@wish.id()}.{@turn}" }
}

// A request's place in line is in its file's name, so that's known even if the file can't be read.
pub data Place { build: BuildName, turn: Turn }

pub fn Place.parse(file: Str) -> Place? {
  parts = file.split('.').list()
  turn: Turn = match parts {
    [_, _, _, _] => 0
    [_, _, _, _, digits] => try Turn.of(try digits.to_int())
    else => return none
  }

  Place { build: try BuildName.parse(parts[..3].join(".")), turn }
}

pub fn next_turn(build: BuildName, waiting: [Place]) -> Turn {
  claim if succeeds {
    every place in waiting { place.build != build or place.turn < result }
  }

  turns = waiting.filter(place => place.build == build).map(place => place.turn)
  latest = turns.max() else return 0
  latest.checked_add(1) else fail error.other("a waiting request's number is too high to follow")
}

// The files of the requests that the worker has yet to take.
pub type RequestQueue { path: Path }

pub fn RequestQueue.of(folder: Folder) -> RequestQueue { RequestQueue { path: folder.requests() } }

fn RequestQueue.path_of(self, file: Str) -> Path { "{@path}/{file}" }

pub fn RequestQueue.add(self, request: Request) {
  claim if succeeds {
    any io.save(_, contents, durable) returned _ { contents == bytes.encode(request) and durable }
  }

  io.make_folders(@path)
  io.save(@path_of(request.file_name()), bytes.encode(request))
}

// This needs no lock. An earlier request is either listed here or already taken, and two that are
// made at once may share a turn.
pub fn RequestQueue.next_turn(self, build: BuildName) -> Turn {
  files = io.list_names(@path) catch io.Error { reason: :missing, .. } { return 0 }
  next_turn(build, files.filter_map(Place.parse))
}

// Returns each build's requests in their turns.
pub fn RequestQueue.list(self) -> List<Text> {
  list_waiting(@path).sorted_by(file => Place.parse(file)?.turn else 0)
}

// Returns none if neither `rack retest` nor `rack shelve` wrote the file.
pub fn RequestQueue.read(self, file: Str) -> Request? {
  contents = io.read(@path_of(file), max_bytes: max_request_bytes) catch e {
    if e.reason is :too_large { return none }
    fail e
  }

  request = try bytes.try_decode<Request>(contents)
  if request.file_name() == file { request } else { none }
}

pub fn RequestQueue.remove(self, request: Request) { io.remove(@path_of(request.file_name())) }

test "a request's place can be read from its file's name" (request: Request) {
  expect Place.parse(request.file_name()) == Place { build: request.build, turn: request.turn }
}

test "no turn wraps around" {
  build = BuildName.of_image("ann", "comet", "abc")
  expect next_turn(build, [Place { build, turn: Int.max_value() }]) fails error.Error { .. }
}
