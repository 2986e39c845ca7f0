// siren [pursue | drive | watch | plan] [--seed N] [--town N | new | FILE]
//
// Reads the options, and then passes lines between the terminal and a Session, which has the whole
// game.
import cli
import io
import system
import ./plan
import ./session { Role, Session }
import ./town_option { Chosen }

// A role in a game, or the printing of the town's plan.
type Task = pursue | drive | watch | plan

// Chasing the Siren: find a runaway fire engine by the pitch of its siren.
data Options {
  // pursue (the default), drive, watch the computer play itself,
  // or plan, which prints the town as a file for --town to read
  task: Task = :pursue,
  seed: Int?,  // make the computer's choices repeatable

  // a number from 1 to 9999, new for a random one, or a plan's file:
  // 11 lines of 20, with . a street, # a house, and X and Y the posts
  town: cli.Setting?,
}

Options is cli.Cli { task as "ROLE", seed as "--seed N", town as "--town TOWN" }

fn print_lines(lines: [Text]) {
  claim io.printed() == lines.flat_map(line => "{line}\n".bytes)

  for line in lines { Console.print(line) }
}

fn play(role: Role, chosen: Chosen, given_seed: Int?) -> u8 {
  seed = given_seed else Random.below(1_000_000)
  var sitting = Session.new(role, seed, chosen.playable, chosen.name)
  print_lines(sitting.open())

  var input = io.stdin()
  while not sitting.is_finished {
    line = input.read_line() catch e { return io.report(1, "siren: {e}") }

    // The end of the input is taken as quitting.
    print_lines(sitting.answer(if line is some(typed) { typed.utf8_lossy() } else { "quit" }))
  }

  0
}

fn main() -> u8 {
  options = cli.read<Options>("siren") catch e { return cli.report(e) }
  chosen = town_option.choose(options.town) catch fault {
    return io.report(2, "siren: {system.unquoted_line(fault.message())}")
  }

  match options.task {
    :pursue => play(:pursue, chosen, options.seed)
    :drive => play(:drive, chosen, options.seed)
    :watch => play(:watch, chosen, options.seed)
    :plan => {
      print_lines(plan.lines(chosen.playable.town))
      0
    }
  }
}
