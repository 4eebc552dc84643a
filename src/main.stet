// rack [--data FOLDER] COMMAND
//
// Reads the command line, and hands each command to the module that carries it out.
import cli
import io
import ./folder { Folder }
import ./names { BuildName, Name }

// Tests game builds on a rack of unreliable consoles.
data Options {
  data: cli.File?,  // where the rack keeps its files (./data by default)
  command: Command,
}

type Command =
  | submit(author: Name, title: Name, file: cli.File)  // hand in a build

Options is cli.Cli { data as "--data FOLDER", command as "COMMAND" }

fn submit(folder: Folder, author: Name, title: Name, file: Path) {
  image = io.read(file)
  name = BuildName.of_image(author, title, image)
  folder.submit(name, image)
  Console.print("submitted {name.text()}")
}

fn run(options: Options) {
  folder = Folder { top: options.data?.path() else "data" }
  match options.command {
    :submit(author, title, file) => submit(folder, author, title, file.path())
  }
}

fn main() -> u8 {
  options = cli.read<Options>("rack") catch e { return cli.report(e) }
  run(options) catch e { return io.report(1, "rack: {e}") }
  0
}
