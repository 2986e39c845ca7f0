// Shows a finished game, with the computer's guesses laid over the true route. Its table of turns
// is also the log, which can be asked for sooner.
import ./chart { Chart }
import ./command
import ./game { Game, Turn }
import ./pursuer
import ./screens
import ./tactics
import ./town { Square }

// There's nothing to guess once the engine has left town.
fn guess(turn: Turn) -> Square? {
  if turn.engine.at.is_in_country() { none } else { pursuer.best_guess(turn.known) }
}

// Draws the barriers, and numbers the squares where the engine ended each of its first moves, from
// 0 for its start. A square with both reads "2#", unless the number needs the room.
fn mark_route(edit picture: Chart, played: Game, moves: Size, barriers: [Square]) {
  for barrier in barriers { picture.mark(barrier, "##") }
  route = [played.start.at] + played.turns[..moves].map(turn => turn.engine.at)
  for number, at in route {
    picture.mark(at, if barriers.has(at) and number < 10 { "{number}#" } else { "{number}" })
  }
}

fn summary_row(played: Game, index: Size, shows_engine: Bool) -> List<Text> {
  require index < played.turns.size
  spec state = played.turns[index].engine
  spec sound = played.turns[index].known.posts.sound_of(state)
  claim if not state.at.is_in_country() {
    result[1] == (if shows_engine { "{state.at.name()} {chart.velocity(state)}" } else { "" })
      and result[2] == "{sound.x.hertz} {sound.y.hertz}"
      and if index < played.orders.size {
        result[6] == command.spell(played.orders[index])
      } else {
        result[6] == ""
      }
  }

  turn = played.turns[index]
  guessed = guess(turn) else return ["{index + 1}", "escaped"]
  [
    "{index + 1}",
    if shows_engine { "{turn.engine.at.name()} {chart.velocity(turn.engine)}" } else { "" },
    "{turn.sound.x.hertz} {turn.sound.y.hertz}",
    "{tactics.squares_of(turn.known.possible).size}",
    guessed.name(),
    if shows_engine { "{guessed.distance(turn.engine.at)}" } else { "" },
    if played.orders.get(index) is some(order) { command.spell(order) } else { "" },
  ]
}

// A heading, and a line for each of the first turns. Unless it shows the engine, the cells that
// would give that away are blank.
pub fn turn_table(played: Game, turns: Size, shows_engine: Bool) -> List<Text> {
  require turns <= played.turns.size

  heads: List<Text> = ["Turn", "Engine", "X   Y", "Squares that fit", "Guess", "Off by", "Order"]
  chart.columns([heads] + List.filled_by(turns, index => summary_row(played, index, shows_engine)))
}

// The whole game on one map, and a line for each turn.
pub fn summary(played: Game) -> List<Text> {
  var picture = Chart.new(played.known.town)
  mark_route(edit picture, played, played.turns.size, played.known.barriers)
  for square in played.turns.filter_map(turn => guess(turn)) { picture.flag(square, "*") }

  screens.banner("The fog lifts")
    + picture.lines()
    + ["Numbers are the true route. * marks each square that the computer guessed."]
    + turn_table(played, played.turns.size, shows_engine: true)
}

fn verdict(turn: Turn) -> Text {
  guessed = guess(turn) else return "The engine has left town."
  miss = guessed.distance(turn.engine.at)
  how_close = if miss == 0 { "dead on" } else { "{miss.with_noun("square", "squares")} off" }
  "The engine (@) is at {turn.engine.at.name()} {chart.velocity(turn.engine)}. "
    + "The guess (*) is {guessed.name()}, {how_close}. ? fits too."
}

// One turn, counted from 1: the route so far, under all that the pursuers thought possible.
pub fn frame(played: Game, number: Int) -> List<Text> {
  require 1 <= number <= played.turns.size
  spec known = played.turns[number - 1].known
  claim result[2..4]
    == screens.sound_lines(known.posts.sound_of(played.turns[number - 1].engine), known)
  claim if played.orders.get(number - 1) is some(given) {
    result.last() == screens.order_line(given)
  }

  turn = played.turns[number - 1]
  order = played.orders.get(number - 1)
  var picture = Chart.of(turn.known)
  for state in turn.known.possible { picture.mark(state.at, "?") }
  var barriers = copy turn.known.barriers
  if order is some(:set_barrier(at)) { barriers.push(at) }
  mark_route(edit picture, played, number - 1, barriers)

  guessed = guess(turn)
  if guessed is some(square) { picture.mark(square, "*") }
  is_exact = guessed == turn.engine.at
  picture.mark(turn.engine.at, if is_exact { "@*" } else { "@{turn.engine.heading.arrow}" })

  var lines = screens.banner("Replay: turn {number}")
    + screens.sound_lines(turn.sound, turn.known)
    + picture.lines()
    + [verdict(turn)]
  if order is some(given) { lines.push(screens.order_line(given)) }
  lines
}
