// The tests that span the pursuers' screen and the driver's.
import ./driver_screen { menu }
import ./game { Ending }
import ./pursuer_screen { screen_at }
import ./siren { Pitch }
import ./testing/games { away_samples, home_samples, samples }
import ./testing/models { all_are_late, unlikely_states }
import ./testing/reading { expect_town, shown }

test "the sample games have the cases that a slip on a screen could hide in" {
  set_time_limit(120s)

  // They all come up in the home town, and again in the others.
  lot = each(home_samples, away_samples)
  all = lot.flat_map(sample => sample.positions(:whole_game))
  for ending in Ending.all { expect all.any(played => played.stage == :over(ending)) }

  turns = all.filter_map(played => played.turns.last())
  for pitch in Pitch.all {
    expect turns.any(turn => (turn.sound.x == pitch) != (turn.sound.y == pitch))
  }

  driving = lot.flat_map(sample => sample.positions(:drivers_turns))
  menus = driving.flat_map(played => menu(played))
  for word in ["escape!", "crash!", "too late"] { expect menus.any(row => row.has(word)) }

  // An engine that a barrier could stop, but for the game being over.
  expect all.any(played => {
    played.stage == :over(:wound_down)
      and played.known.refusal(:set_barrier(played.engine.at)) is none
  })

  ordering = lot.flat_map(sample => sample.positions(:pursuers_turns))
  expect ordering.any(played => unlikely_states(played.known).has(played.engine))
  expect ordering.any(played => shown(screen_at(played), played.engine.at).contains("~"))

  // A driver comes to the twelfth move both with and without a barrier ready.
  twelfth = driving.filter(played => played.turns.size == 11)
  expect Set.of(twelfth.map(played => played.known.is_barrier_ready)).size == 2

  // Each side has a turn when every state is too late.
  for side in [ordering, driving] { expect side.any(played => all_are_late(played.known)) }
}

test "a map draws just the town's houses, and an exit on just the rows that end in a street" {
  played = each(samples).positions(:pursuers_turns)[0]
  for lines in [screen_at(played), driver_screen.show(played.engine, played.known)] {
    expect_town(lines, played.known.town)
  }
}
