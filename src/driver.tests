import ./game { Game }
import ./testing/games { home_game }
import ./testing/towns { home, sample_towns }

test "the choices are the legal moves, with what the pursuers would really hear" {
  start = home_game(each(0, 2, 5))
  offered = choices(start.engine, start.known)
  expect offered.map(choice => choice.engine) == start.engine.next_states(home, [])
  for choice in offered {
    var played = copy start
    played.drive(choice.maneuver)
    expect choice.sound == played.turns[0].sound
    expect 1 <= choice.cover <= tactics.squares_of(played.known.possible).size
  }
}

test "the computer mostly picks a move that sounds like the most others" {
  start = home_game(0)
  offered = choices(start.engine, start.known)
  expect offered.map(choice => (choice.maneuver, choice.cover))
    == [(:straight, 9), (:right, 15), (:rush, 15), (:rush_right, 15)]

  var rng = random.new(1)
  picks = List.filled_by(50, _ => choose(start.engine, start.known, edit rng))
  expect picks.count(pick => pick == :straight) <= 5
  expect Set.of(picks).size >= 3
}

test "the computer always escapes from pursuers who do nothing" {
  chosen = each(sample_towns())
  row = each(chosen.town.start_rows())
  var rng = random.new(row), played = Game.new(chosen, row)
  while played.stage == :driving {
    played.drive(choose(played.engine, played.known, edit rng))
    if played.stage == :ordering { played.give_order(:wait) }
  }

  expect played.stage == :over(:escaped)
}
