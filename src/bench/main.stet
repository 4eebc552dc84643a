// bench NAME REVISION --listen HOST:PORT [--flaky PERCENT]
//
// A pretend console, for trying the rack without hardware. Its programs are text files. One with a
// line such as "hang on B" or "fail on A" does that on that revision, and any other passes.
import cli
import io
import net
import ./controller { Boards, Play }

// Pretends to be a console in its slot.
data Bench {
  name: Text,
  revision: Text,
  listen: net.Address,  // where the worker will find it
  flaky: Percent = 0,   // the percentage of runs that hang through no fault of the program
}

Bench is cli.Cli {
  name as "NAME", revision as "REVISION", flaky as "--flaky PERCENT"
}

type Percent = Int where 0 <= it <= 100

type AgingBoard { flaky: Percent }

AgingBoard is Boards {
  fn start(self, _console: Str, revision: Str, image: [u8]) -> Play {
    if Random.below(100) < @flaky { :hangs } else { controller.play_of(image, revision) }
  }

  fn cycle_power(self, console: Str) { Log.line("{console}: power cycled") }
}

fn main() -> u8 {
  bench = cli.read<Bench>("bench") catch e { return cli.report(e) }
  listener = net.listen(bench.listen.host, bench.listen.port) catch e {
    return io.report(1, "bench: {e}")
  }

  with Boards = AgingBoard { flaky: bench.flaky } {
    controller.serve(listener, bench.name, bench.revision)
  }

  0
}
