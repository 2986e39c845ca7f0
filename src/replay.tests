import ./engine { Maneuver }
import ./helpers { shown, square }

// The engine runs flat out along row 5, and crashes at i5 with a barrier ahead.
fn short_game() -> Game {
  var played = Game.new(4)
  played.drive(:rush)
  played.give_order(:move_post(:x, square("j4")))
  played.drive(:rush)
  played.give_order(:wait)
  played.drive(:straight)
  played.give_order(:set_barrier(square("k5")))
  played
}

test "the summary shows the route, every guess and the barriers" {
  played = short_game()
  lines = summary(played)
  for number, name in ["a5", "c5", "f5", "i5"] {
    expect shown(lines, square(name)).ends_with("{number} ")
  }

  guesses = played.turns.map(turn => pursuer.best_guess(turn.known))
  for street in town.streets() {
    expect shown(lines, street).starts_with("*") == guesses.has(street)
  }

  expect shown(lines, square("k5")) == " ##"
}

test "the summary has a line for each turn" {
  expect summary(short_game()).last_items(3).map(line => line.words().list().join(" ")) == [
    "1 c5 →2 494 494 15 c6 1 x j4",
    "2 f5 →3 494 494 18 e5 1 wait",
    "3 i5 →3 494 494 20 g5 2 barrier k5",
  ]
}

test "a frame shows the posts and the list as they were on that turn" {
  played = short_game()
  lines = frame(played, 1)
  expect shown(lines, square("k3")).starts_with("X") and shown(lines, square("k5")) == " + "
  expect shown(lines, square("c5")).starts_with(" @")
  fitting = tactics.squares_of(played.turns[0].known.possible)
  for street in town.streets() {
    expect ["?", "*", "@"].any(mark => shown(lines, street).contains(mark)) == fitting.has(street)
  }

  expect lines.last() == "The pursuers move post X to j4."
  expect shown(frame(played, 2), square("j4")).starts_with("X")
}

test "the move that leaves town has no guess" {
  var played = Game.new(4)
  for maneuver in [Maneuver.rush, :rush] + List.filled(5, Maneuver.straight) {
    played.drive(maneuver)
    if played.stage == :ordering { played.give_order(:wait) }
  }

  expect summary(played).last() == "7     escaped"
  expect frame(played, 7).last() == "The engine has left town."
}
