// A pretend slot controller, which speaks the other side of PROTOCOL.md.
import crc
import error
import net
import tasks

// A program reports progress three times, this far apart, and then ends in one of these ways.
const pace = 50ms

pub type Play = passes | fails(reason: Text) | hangs

// What a pretend program does on a healthy console.
pub fn play_of(image: [u8], revision: Str) -> Play {
  script = image.utf8_lossy()
  if script.lines().has("hang on {revision}") { return :hangs }
  if script.lines().has("fail on {revision}") { :fails("the sprites are wrong") } else { :passes }
}

// The consoles behind the controllers.
pub port Boards {
  start(console: Str, revision: Str, image: [u8]) -> Play
  cycle_power(console: Str)
}

type Controller { name: Text, revision: Text, image: List<u8> = [], is_stuck: Bool = false }

// Answers one connection at a time, until it's canceled.
pub fn serve(listener: net.Conn, name: Str, revision: Str) {
  var controller = Controller { name, revision }
  var next = listener.next_client()
  loop {
    :ok(worker) = take next else return
    var wire = Wire { worker }
    (_, newer) = tasks.race(
      // A worker may vanish at any point, which only ends its connection.
      () => controller.talk(edit wire) catch error.Error(_) {},
      () => listener.next_client(),
    )
    _ = take wire  // This closes the connection.
    next = if newer is :ok(_) { newer } else { listener.next_client() }
  }
}

fn Controller.talk(edit self, edit wire: Wire) {
  wire.say("CONSOLE {@name} {@revision}")
  loop {
    command = wire.read_line()
    match command.cut(' ') {
      ("LOAD", some(digits)) if digits.to_int() is some(size) and size >= 0 => {
        @image = wire.read_bytes(size)
        wire.say(if @is_stuck { "STUCK" } else { "LOADED {crc.crc32(0, @image).hex(8)}" })
      }
      ("RUN", none) if not @is_stuck => @run(wire)
      ("PING", none) => wire.say("PONG")
      ("CYCLE", none) => {
        Boards.cycle_power(@name)
        @is_stuck = false
        wire.say("READY")
      }
      else => return
    }
  }
}

fn Controller.run(edit self, wire: Wire) {
  play = Boards.start(@name, @revision, @image)
  @is_stuck = true
  wire.say("RUNNING")
  for count in 1..=3 {
    if tasks.sleep(pace) is not :woke { return }
    wire.say("PROGRESS {count}")
  }

  @is_stuck = play is :hangs
  match play {
    :passes => wire.say("PASS")
    :fails(reason) => wire.say("FAIL {reason}")
    :hangs => {}
  }
}

// A connection that carries both lines and raw bytes.
type Wire { worker: net.Conn, unread: List<u8> = [] }

fn Wire.say(self, line: Str) { @worker.add("{line}\n") }

fn Wire.read_line(edit self) -> Text {
  loop {
    if @unread.find('\n') is some(end) { return @read_bytes(end + 1)[..end].utf8_lossy() }
    @receive()
  }
}

fn Wire.read_bytes(edit self, size: Int) -> List<u8> {
  while @unread.size < size { @receive() }
  rest = @unread.split_off(size)
  replace(edit @unread, rest)
}

fn Wire.receive(edit self) {
  @unread.append(@worker.next() else fail error.other("the worker hung up"))
}
