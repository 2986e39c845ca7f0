// siren [pursue | drive | watch | plan] [--seed N] [--town N | new | FILE]
//
// Passes lines between the terminal and a Session, which has the whole game.
import cli
import io
import system
import ./atlas
import ./plan
import ./playable { Playable }
import ./session { Role, Session }

// A role in a game, or the printing of the town's plan.
type Task = pursue | drive | watch | plan

// Chasing the Siren: find a runaway fire engine by the pitch of its siren.
data Options {
  // pursue (the default), drive, watch the computer play itself,
  // or plan, which prints the town as a file for --town to read
  task: Task = :pursue,
  seed: Int?,  // make the computer's choices repeatable

  // a number from 1 to 9999, new for a random one, or a plan's file:
  // 11 lines of 20, with . a street, # a house, and X and Y the posts
  town: cli.Setting?,
}

Options is cli.Cli { task as "ROLE", seed as "--seed N", town as "--town TOWN" }

fn print_lines(lines: [Text]) {
  claim io.printed() == lines.flat_map(line => "{line}\n".bytes)

  for line in lines { Console.print(line) }
}

// A town to play in, and its number or its file's name. The home town has neither.
data Chosen { playable: Playable, name: Text? }

fn read_town(path: Path) -> Playable {
  var file = io.reader(path)
  _ = file.fill(plan.telling_bytes)
  playable.check(plan.read(file.buffered()))
}

type NoName {}
type NoSuchNumber {}

fn numbered_town(number: atlas.Number) -> Chosen {
  Chosen { playable: atlas.numbered(number), name: "{number}" }
}

fn choose_town(option: cli.Setting?) -> Chosen {
  given = option else return Chosen { playable: playable.home(), name: none }
  name = given.text()
  if name.is_empty() { fail NoName {} }

  // This isn't drawn from the seed, or the town would give the seed away.
  if name == "new" { return numbered_town(1 + Random.below(atlas.size)) }
  if name.bytes.all(byte => byte.is_digit()) {
    number = name.to_int() else fail NoSuchNumber {}
    return numbered_town(atlas.Number.of(number) else fail NoSuchNumber {})
  }

  Chosen { playable: read_town("{given.setting()}"), name: name }
}

fn refuse(reason: Str) -> u8 { io.report(2, "siren: {system.unquoted_line(reason)}") }

fn play(role: Role, chosen: Chosen, given_seed: Int?) -> u8 {
  seed = given_seed else Random.below(1_000_000)
  var sitting = Session.new(role, seed, chosen.playable, chosen.name)
  print_lines(sitting.open())

  var input = io.stdin()
  while not sitting.is_finished {
    line = input.read_line() catch e { return io.report(1, "siren: {e}") }

    // The end of the input is taken as quitting.
    print_lines(sitting.answer(if line is some(typed) { typed.utf8_lossy() } else { "quit" }))
  }

  0
}

fn main() -> u8 {
  options = cli.read<Options>("siren") catch e { return cli.report(e) }
  chosen = choose_town(options.town) catch e {
    return match e {
      io.Error(unread) => refuse(unread.unquoted())
      NoName(_) => refuse("--town needs a number, new or a file's name")
      NoSuchNumber(_) => refuse("the towns are numbered from 1 to {atlas.size}")
      plan.Fault(fault) => refuse(fault.message())
    }
  }

  match options.task {
    :pursue => play(:pursue, chosen, options.seed)
    :drive => play(:drive, chosen, options.seed)
    :watch => play(:watch, chosen, options.seed)
    :plan => {
      print_lines(plan.lines(chosen.playable.town))
      0
    }
  }
}
