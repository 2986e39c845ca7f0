// Plays the games that the tests look at.
import random
import ../atlas
import ../driver
import ../engine { Maneuver }
import ../game { Game }
import ../playable { Playable }
import ../pursuer
import ../pursuit { Order, Pursuit }
import ./towns { corners, maze, one_start, three_starts, walled_town }

pub fn home_game(row: game.Row) -> Game { Game.new(playable.home(), row) }

// Drives these maneuvers in the home town while the pursuers wait. It stops before their last
// order.
pub fn after_driving(row: game.Row, maneuvers: [Maneuver]) -> Game {
  var played = home_game(row)
  for maneuver in maneuvers {
    if played.stage == :ordering { played.give_order(:wait) }
    played.drive(maneuver)
  }

  played
}

pub fn random_order(known: Pursuit, edit rng: random.Rng) -> Order {
  loop {
    at = rng.choice(known.town.streets()) else panic("the town has streets")
    order: Order = match rng.below(3) {
      0 => :move_post(:x, at)
      1 => :move_post(:y, at)
      else => :set_barrier(at)
    }

    if known.refusal(order) is none { return order }
  }
}

// Picks any move that doesn't crash, if there is one.
pub fn aimless_move(played: Game, edit rng: random.Rng) -> Maneuver {
  (town, barriers) = (played.known.town, played.known.barriers)
  legal = Maneuver.all.filter(move => played.engine.driven(move, town, barriers) is not none)
  safe = legal.filter(
    move => played.engine.driven(move, town, barriers)?.fate(town, barriers) != :crashed
  )
  rng.choice(safe) else rng.choice(legal) else panic("a running engine has a move")
}

// The screens are tested on the games with seeds below this. Half of them are in the home town.
pub const sample_games = 48
pub const home_games = 24

// The town of a sample game. Each drawn town has four seeds in a row, for every kind of play.
pub fn town_for(seed: Int) -> Playable {
  if seed < home_games { return playable.home() }
  [three_starts, one_start, maze, corners].get((seed - home_games) / 4) else atlas.numbered(seed)
}

pub fn positions(seed: Int) -> List<Game> { positions_in(town_for(seed), seed) }

// The pursuers' turns in a sample game, or for a later seed, in a game in a walled town.
pub fn pursuers_turns(seed: Int) -> List<Game> {
  chosen = if seed < sample_games { town_for(seed) } else { walled_town(seed) }
  positions_in(chosen, seed).filter(played => played.stage == :ordering)
}

// Sure barriers are tested on the pursuers' turns with seeds below this.
pub const barrier_games = 80

// Returns every position of one game. The seed says how well each side plays, since only a poor
// driver runs late, and only a good one gets far.
fn positions_in(chosen: Playable, seed: Int) -> List<Game> {
  var rng = random.new(seed)
  var played = Game.at_random_start(chosen, edit rng)
  var seen: List<Game> = [played]
  while played.stage is not :over(_) {
    if played.stage == :ordering {
      is_careful = seed % 2 == 0
      played.give_order(
        if is_careful {
          pursuer.choose(played.known, edit rng)
        } else {
          random_order(played.known, edit rng)
        }
      )
    } else if rng.below(3) < seed % 4 {
      played.drive(driver.choose(played.engine, played.known, edit rng))
    } else {
      played.drive(aimless_move(played, edit rng))
    }

    seen.push(played)
  }

  seen
}
