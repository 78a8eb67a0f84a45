// The command line. This is the only module that reads or writes anything.
import cli
import io
import printf
import ./example
import ./notation { Mistake }
import ./performance
import ./report
import ./signs

// Turns a school play's song, and the reasons the broccoli is late, into a round.
type Command =
  | perform(song: cli.FileOrDash)  // perform a song (- for standard input), and report on it
  | example(Example)               // print an example song
  | signs                          // list what can detain him, and for how long

data Example {
  seed: Int = 1,  // each seed gives its own tune
}

Command is cli.Cli
Example is cli.Cli { seed as "--seed N" }

fn perform(song_path: Path?) {
  input = io.reader_or_stdin(song_path)
  night = performance.perform(notation.read_song(input.read_all()))
  io.write_stdout(report.write(night))
}

fn run(command: Command) {
  match command {
    :perform(song) => perform(song.path())
    :example(options) => io.write_stdout(example.compose(options.seed))
    :signs => io.write_stdout(signs.legend())
  }
}

fn complain(exit_code: u8, message: Str) -> u8 {
  io.print_error("broccoli: {printf.replace_control_chars(message)}")
  exit_code
}

fn main() -> u8 {
  command = cli.read<Command>("broccoli") catch e { return cli.report(e) }
  run(command) catch e {
    return match e {
      Mistake(mistake) => complain(1, "line {mistake.line_number}: {mistake.message}")
      io.Error(problem) => complain(2, "{problem}")
    }
  }

  0
}
