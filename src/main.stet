// The command line. This is the only module that reads or writes anything.
import cli
import io
import ./signs

// Turns a school play's song, and the reasons the broccoli is late, into a round.
type Command =
  | signs  // list what can detain him, and for how long

Command is cli.Cli

fn run(command: Command) {
  match command {
    :signs => io.write_stdout(signs.legend())
  }
}

fn main() -> u8 {
  command = cli.read<Command>("broccoli") catch e { return cli.report(e) }
  run(command) catch e { return io.report(2, "broccoli: {e}") }

  0
}
