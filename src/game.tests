import random
import ./testing/games { after_driving, home_game, random_order, samples }
import ./testing/towns { engine_at, sample_towns, square, three_starts }

test "an engine that nobody stops escapes" {
  game = after_driving(4, [:rush, :rush, :straight, :straight, :straight, :straight, :straight])
  expect game.stage == :over(:escaped)
}

test "the clockwork runs down after twelve moves, but an escape on the twelfth counts" {
  expect after_driving(4, List.filled(11, Maneuver.straight)).stage == :ordering
  expect after_driving(4, List.filled(12, Maneuver.straight)).stage == :over(:wound_down)
  just_in_time = List.filled(4, Maneuver.straight) + [:rush] + List.filled(7, Maneuver.straight)
  expect after_driving(4, just_in_time).stage == :over(:escaped)
}

test "an engine that can't brake in time for a house crashes" {
  expect after_driving(3, [:rush, :rush]).stage == :ordering
  expect after_driving(3, [:straight, :rush, :rush]).stage == :over(:crashed)
}

test "a barrier stops the engine if it lands on it, or too close ahead" {
  (name, stage) = each(
    ("i5", Stage.over(:caught)),
    ("k5", Stage.over(:crashed)),
    ("l5", Stage.driving),
    ("j4", Stage.driving),
  )
  var game = after_driving(4, [:rush, :rush, :straight])
  expect game.engine == engine_at("i5", :east, 3)
  game.give_order(:set_barrier(square(name)))
  expect game.stage == stage
}

test "a refused move or order leaves it the same side's turn" {
  var game = home_game(0)
  expect game.drive(each(:left, :brake)) fails IllegalMove {}
  game.drive(:straight)
  expect game.give_order(:set_barrier(square("b1"))) fails :out_of_reach
  expect game.stage == :ordering and game.turns.size == 1
}

test "the engine's start is drawn evenly from the streets in column a" {
  var counts = Map<Text, Int>()
  for seed in 0..900 {
    var rng = random.new(seed)
    counts.increment(Game.at_random_start(three_starts, edit rng).start.at.name())
  }

  expect counts.keys().sorted() == ["a10", "a2", "a6"]
  expect counts.all((_, count) => 260 <= count <= 340)
}

// Plays both sides at random, for up to this many turns.
fn random_game(chosen: Playable, seed: Int, turns: Int) -> Game {
  var rng = random.new(seed)
  var game = Game.at_random_start(chosen, edit rng)
  while game.stage == :driving and game.turns.size < turns {
    legal = Maneuver.all.filter(
      move => game.engine.driven(move, game.known.town, game.known.barriers) is not none
    )
    game.drive(rng.choice(legal) else panic("a running engine has a move"))
    if game.stage == :ordering { game.give_order(random_order(game.known, edit rng)) }
  }

  game
}

// Tries every route from `other` on, against the same orders. For each that the pursuers couldn't
// tell from the real one, it notes where the engine ends up, and expects the same list.
fn try_every_route(real: Game, other: Game, edit endings: Set<Engine>) {
  index = other.turns.size
  if index == real.turns.size {
    if other.stage != real.stage { return }
    expect other.known == real.known
    endings.add(other.engine)
  } else if other.stage == :driving {
    for maneuver in Maneuver.all {
      var next = copy other
      next.drive(maneuver) catch _ { continue }
      if next.turns[index].sound != real.turns[index].sound { continue }
      if (next.stage == :ordering) != (index < real.orders.size) { continue }
      if next.stage == :ordering { next.give_order(real.orders[index]) }
      try_every_route(real, next, edit endings)
    }
  }
}

test "the list holds just the ends of the routes that sound the same, whichever was driven" {
  sample = each(samples)
  chosen = sample.town()
  real = random_game(chosen, sample.seed, turns: 4)
  var endings = Set<Engine>()
  for start in chosen.town.streets().filter(at => at.column == 0) {
    try_every_route(real, Game.new(chosen, start.row), edit endings)
  }

  expect endings == real.known.possible
}

test "a game of random moves ends within twelve turns, with the true state on the list" (
  seed: u32,
) {
  game = random_game(each(sample_towns()), seed, turns: 99)
  expect game.stage is :over(_) and game.turns.size <= 12
  expect game.known.possible.has(game.engine)
}
