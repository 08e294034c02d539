// keys FILE
//
// Reads a dungeon, and says what's in it.
import cli
import io
import system
import ./dungeon_file

// Places the keys in a dungeon.
data Options { file: cli.File }

Options is cli.Cli { file as "FILE" }

fn run(options: Options) {
  dungeon = dungeon_file.parse(io.read_text(options.file.path()))
  Console.print("{dungeon.rooms.size} rooms, {dungeon.keys.size} keys")
}

fn report_error(exit_code: u8, message: Str) -> u8 {
  io.report(exit_code, "keys: {system.unquoted_line(message)}")
}

fn main() -> u8 {
  options = cli.read<Options>("keys") catch e { return cli.report(e) }
  run(options) catch failure {
    return match failure {
      io.Error(error) => report_error(2, "{error}")
      dungeon_file.Mistake(mistake) => report_error(2, "{mistake}")
    }
  }

  0
}
