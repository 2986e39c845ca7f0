import ./driver
import ./game { Game }
import ./listing
import ./plan
import ./playable
import ./testing/games { home_game, samples, walled_samples }
import ./testing/models { sure_squares }
import ./testing/towns { home, north_lane_plan }

type Driver = computer | careless | flat_out

// The other two drivers also keep an escape open, but pay no heed to how they sound.
fn Driver.choose(self, played: Game, edit rng: random.Rng) -> engine.Maneuver {
  if self == :computer { return driver.choose(played.engine, played.known, edit rng) }
  var offered = driver.choices(played.engine, played.known)
  rng.shuffle(edit offered)
  best = offered.max_by(choice => {
    spare = choice.spare_turns else -1
    if self == :flat_out { spare } else { min(spare, 0) }
  })

  (best else panic("a running engine has a move")).maneuver
}

// A refused order or move would fail the test.
fn escapes_in_100(opponent: Driver) -> Int {
  var escapes = 0
  for seed in 0..100 {
    var rng = random.new(seed)
    var played = home_game(rng.below(town.height))
    while played.stage == :driving {
      played.drive(opponent.choose(played, edit rng))
      if played.stage == :ordering { played.give_order(choose(played.known, edit rng)) }
    }

    if played.stage == :over(:escaped) { escapes += 1 }
  }

  escapes
}

test "the computer is an even match for itself" {
  set_time_limit(120s)
  expect 35 <= escapes_in_100(:computer) <= 65
}

test "it usually stops a driver who doesn't hide" {
  set_time_limit(120s)
  expect escapes_in_100(each(Driver.careless, Driver.flat_out)) <= 25
}

test "its first guess is the middle of the starting column" {
  expect best_guess(Pursuit.new(home)).name() == "a6"
}

test "its guess is a likely square, and no other is nearer to the likely states" {
  for played in each(samples).positions(:whole_game) {
    known = played.known
    likely = Outlook.new(known).likely.keys()
    guess = best_guess(known)
    expect likely.any(state => state.at == guess)

    total = likely.sum(state => guess.distance(state.at))
    expect likely.all(rival => likely.sum(state => rival.at.distance(state.at)) >= total)
  }
}

test "its order by the odds stands if it's sure or none is, and else it sets the first sure one" {
  sample = each(samples + walled_samples)
  for played in sample.positions(:pursuers_turns) {
    var rng = random.new(sample.seed), usual_rng = random.new(sample.seed)
    (order, usual) = (choose(played.known, edit rng), order_by_odds(played.known, edit usual_rng))
    winning = sure_squares(played.known).map(at => Order.set_barrier(at))
    expect order == if winning.is_empty() or winning.has(usual) { usual } else { winning[0] }

    // It draws no other random numbers, so a seed's game goes on in the same way.
    expect rng.float() == usual_rng.float()
  }
}

test "a sure barrier with the best odds stands, though it isn't among the first five" {
  var played = Game.new(playable.check(plan.read(north_lane_plan)), 10)
  for maneuver in [engine.Maneuver.rush, :straight] {
    played.drive(maneuver)
    played.give_order(:wait)
  }

  played.drive(:left)
  expect listing.for_pursuer(played.known).last()
    == "Sure to leave it no escape: g3, g4, g5, g6, g7."
  var rng = random.new(each(0..5))
  expect choose(played.known, edit rng) is :set_barrier(at) and at.name() is "g8" | "g9"
}
