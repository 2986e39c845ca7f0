// Shows a finished game: how it ended, and the computer's guesses laid over the true route. Its
// table of turns is also the log, which can be asked for sooner.
import ./chart { Chart }
import ./command
import ./engine { Engine }
import ./game { Game }
import ./pursuer
import ./pursuit { Order, Pursuit, Sound }
import ./tactics
import ./town { Square }
import ./wording

// There's nothing to guess once the engine has left town. One that's still hidden hasn't.
fn guess(engine: Engine?, known: Pursuit) -> Square? {
  if engine is some(state) and state.at.is_in_country() { none } else { pursuer.best_guess(known) }
}

// Draws the barriers, and numbers the squares where the engine ended each of its first moves, from
// 0 for its start. A square with both reads "2#", unless the number needs the room.
fn mark_route(edit picture: Chart, played: Game, moves: Size, barriers: [Square]) {
  for barrier in barriers { picture.mark(barrier, "##") }
  route = [played.start.at] + played.turns[..moves].map(turn => turn.engine.at)
  for number, at in route {
    picture.mark(at, if barriers.has(at) and number < 10 { "{number}#" } else { "{number}" })
  }
}

// All that the table is told of one turn. It can't give away an engine that it isn't given.
pub data Entry { engine: Engine?, sound: Sound, known: Pursuit, order: Order? }

// One for each of the first turns.
pub fn entries(played: Game, turns: Size, shows_engine: Bool) -> List<Entry> {
  require turns <= played.turns.size
  claim result.size == turns
  claim every index, entry in result {
    entry.engine == (if shows_engine { some(played.turns[index].engine) } else { none })
      and entry.sound == played.turns[index].known.posts.sound_of(played.turns[index].engine)
      and identical(entry.known, played.turns[index].known)
      and entry.order == played.orders.get(index)
  }

  List.filled_by(turns, index => {
    turn = played.turns[index]
    engine: Engine? = if shows_engine { turn.engine } else { none }
    Entry { engine, sound: turn.sound, known: turn.known, order: played.orders.get(index) }
  })
}

// One turn's cells, in the log or under the replay's map of the whole route.
pub fn table_row(entry: Entry, index: Size) -> List<Text> {
  claim if entry.engine?.at.is_in_country() != true {
    result[1]
        == (if entry.engine is some(state) {
          "{state.at.name()} {chart.velocity(state)}"
        } else {
          ""
        })
      and result[2] == "{entry.sound.x.hertz} {entry.sound.y.hertz}"
      and result[6] == (if entry.order is some(order) { command.spell(order) } else { "" })
  }

  guessed = guess(entry.engine, entry.known) else return ["{index + 1}", "escaped"]
  [
    "{index + 1}",
    if entry.engine is some(state) { wording.place(state) } else { "" },
    wording.pitches(entry.sound),
    "{tactics.squares_of(entry.known.possible).size}",
    guessed.name(),
    if entry.engine is some(state) { "{guessed.distance(state.at)}" } else { "" },
    if entry.order is some(order) { command.spell(order) } else { "" },
  ]
}

// A heading, and a line for each turn.
pub fn turn_table(turns: [Entry]) -> List<Text> {
  heads: List<Text> = ["Turn", "Engine", "X   Y", "Squares that fit", "Guess", "Off by", "Order"]
  chart.columns([heads] + List.filled_by(turns.size, index => table_row(turns[index], index)))
}

// The whole game on one map, and a line for each turn.
pub fn summary(played: Game) -> List<Text> {
  var picture = Chart.new(played.known.town)
  mark_route(edit picture, played, played.turns.size, played.known.barriers)
  for square in played.turns.filter_map(turn => guess(turn.engine, turn.known)) {
    picture.flag(square, "*")
  }

  wording.banner("The fog lifts")
    + picture.lines()
    + ["Numbers are the true route. * marks each square that the computer guessed."]
    + turn_table(entries(played, played.turns.size, shows_engine: true))
}

fn verdict(state: Engine, guessed: Square, picture: Chart) -> Text {
  miss = guessed.distance(state.at)
  how_close = if miss == 0 { "dead on" } else { "{miss.with_noun("square", "squares")} off" }
  "The engine (@) is at {wording.place(state)}. "
    + "The guess (*) is {guessed.name()}, {how_close}."
    + if picture.shows("?") { " ? fits too." } else { "" }
}

// One turn, counted from 1: the route so far, under all that the pursuers thought possible.
pub fn frame(played: Game, number: Int) -> List<Text> {
  require 1 <= number <= played.turns.size
  spec known = played.turns[number - 1].known
  claim result[2..4]
    == wording.sound_lines(known.posts.sound_of(played.turns[number - 1].engine), known)
  claim if played.orders.get(number - 1) is some(given) {
    result.last() == wording.order_line(given)
  }

  turn = played.turns[number - 1]
  order = played.orders.get(number - 1)
  var picture = Chart.of(turn.known)
  for state in turn.known.possible { picture.mark(state.at, "?") }
  var barriers = copy turn.known.barriers
  if order is some(:set_barrier(at)) { barriers.push(at) }
  mark_route(edit picture, played, number - 1, barriers)

  guessed = guess(turn.engine, turn.known)
  if guessed is some(square) { picture.mark(square, "*") }
  is_exact = guessed == turn.engine.at
  picture.mark(turn.engine.at, if is_exact { "@*" } else { "@{turn.engine.heading.arrow}" })

  caption: Text = if guessed is some(square) {
    verdict(turn.engine, square, picture)
  } else {
    "The engine has left town."
  }

  var lines = wording.banner("Replay: turn {number}")
    + wording.sound_lines(turn.sound, turn.known)
    + picture.lines()
    + [caption]
  if order is some(given) { lines.push(wording.order_line(given)) }
  lines
}

pub fn outcome(ending: game.Ending, last: Engine) -> Text {
  match ending {
    :escaped => "The siren fades into the country. The engine has escaped: the driver wins!"
    :caught => "Clang! The barrier lands right on the engine at {last.at.name()}. The pursuers win!"
    :crashed => "Crash! At {last.at.name()}, it can't brake or turn in time. The pursuers win!"
    :wound_down => "The clockwork runs down at {last.at.name()}. The pursuers win!"
  }
}
