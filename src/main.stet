// siren [pursue | drive | watch] [--seed N]
//
// Passes lines between the terminal and a Session, which has the whole game.
import cli
import io
import ./session { Role, Session }

// Chasing the Siren: find a runaway fire engine by the pitch of its siren.
data Options {
  role: Role = :pursue,  // pursue (the default), drive, or watch the computer play itself
  seed: Int?,            // make the computer's choices repeatable
}

Options is cli.Cli { role as "ROLE", seed as "--seed N" }

fn print_lines(lines: [Text]) {
  claim io.printed() == lines.flat_map(line => "{line}\n".bytes)

  for line in lines { Console.print(line) }
}

fn main() -> u8 {
  options = cli.read<Options>("siren") catch e { return cli.report(e) }
  var sitting = Session.new(options.role, options.seed else Random.below(1_000_000))
  print_lines(sitting.open())

  var input = io.stdin()
  while not sitting.is_finished {
    line = input.read_line() catch e { return io.report(1, "siren: {e}") }

    // The end of the input is taken as quitting.
    print_lines(sitting.answer(if line is some(typed) { typed.utf8_lossy() } else { "quit" }))
  }

  0
}
