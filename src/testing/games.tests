// Plays the games that the tests look at.
import random
import ../atlas
import ../driver
import ../engine { Maneuver }
import ../game { Game, Stage }
import ../playable { Playable }
import ../pursuer
import ../pursuit { Order, Pursuit }
import ./towns { corners, home, maze, one_start, three_starts, walled_town }

pub fn home_game(row: game.Row) -> Game { Game.new(playable.home(), row) }

// Drives these maneuvers in the home town while the pursuers wait. It stops before their last
// order.
pub fn after_driving(row: game.Row, maneuvers: [Maneuver]) -> Game {
  var played = home_game(row)
  for maneuver in maneuvers {
    if played.stage == :ordering { played.give_order(:wait) }
    played.drive(maneuver)
  }

  played
}

pub fn random_order(known: Pursuit, edit rng: random.Rng) -> Order {
  loop {
    at = rng.choice(known.town.streets()) else panic("the town has streets")
    order: Order = match rng.below(3) {
      0 => :move_post(:x, at)
      1 => :move_post(:y, at)
      else => :set_barrier(at)
    }

    if known.refusal(order) is none { return order }
  }
}

// Picks any move that doesn't crash, if there is one.
pub fn aimless_move(played: Game, edit rng: random.Rng) -> Maneuver {
  (town, barriers) = (played.known.town, played.known.barriers)
  legal = Maneuver.all.filter(move => played.engine.driven(move, town, barriers) is not none)
  safe = legal.filter(
    move => played.engine.driven(move, town, barriers)?.fate(town, barriers) != :crashed
  )
  rng.choice(safe) else rng.choice(legal) else panic("a running engine has a move")
}

pub type Place = home | three_starts | one_start | maze | corners | numbered(Int) | walled(Int)

// Only a poor driver runs late, and only a good one gets far. A move that isn't the computer's is
// aimless.
pub table Driver | computer_moves_in_3: Int {
  aimless        | 0
  poor           | 1
  fair           | 2
  computer       | 3
}

pub type Pursuers = computer | random

// A game to test on. Its seed gives it random numbers, and decides nothing else.
pub data Sample { place: Place, driver: Driver, pursuers: Pursuers, seed: Int }

pub fn Sample.new(place: Place, driver: Driver, pursuers: Pursuers, seed: Int) -> Sample {
  Sample { place, driver, pursuers, seed }
}

pub fn Sample.town(self) -> Playable {
  match @place {
    :home => playable.home()
    :three_starts => three_starts
    :one_start => one_start
    :maze => maze
    :corners => corners
    :numbered(number) => atlas.numbered(number)
    :walled(seed) => walled_town(seed)
  }
}

const pairings: List<(Driver, Pursuers)> = [
  (:aimless, :computer),
  (:poor, :random),
  (:fair, :computer),
  (:computer, :random),
]

// One game in each of these places, with the pairings in rotation.
fn games_in(places: [Place], first_seed: Int) -> List<Sample> {
  List.filled_by(places.size, index => {
    (driver, pursuers) = pairings[index % pairings.size]
    Sample(places[index], driver, pursuers, first_seed + index)
  })
}

pub const home_samples: List<Sample> = games_in(List.filled(24, Place.home), first_seed: 0)

// Every pairing in each of four drawn towns, and then a game in each of eight numbered ones.
pub const away_samples: List<Sample> = games_in(
  [Place.three_starts, :one_start, :maze, :corners].flat_map(place => pairings.map(_ => place))
    + List.filled_by(8, index => Place.numbered(40 + index)),
  first_seed: 24,
)

// The screens are tested on these.
pub const samples: List<Sample> = home_samples + away_samples

// Sure barriers are tested on these as well.
pub const walled_samples: List<Sample> =
  games_in(List.filled_by(32, index => Place.walled(48 + index)), first_seed: 48)

pub type Part = whole_game | chase | pursuers_turns | drivers_turns

table Part.has(self, stage: Stage) -> Bool {
  :whole_game               | _         => true
  :chase or :pursuers_turns | :ordering => true
  :chase or :drivers_turns  | :driving  => true
  _                         | _         => false
}

// Plays the game, and returns its positions in this part of it.
pub fn Sample.positions(self, part: Part) -> List<Game> {
  var rng = random.new(@seed)
  var played = Game.at_random_start(@town(), edit rng)
  var seen: List<Game> = [played]
  while played.stage is not :over(_) {
    if played.stage == :ordering {
      played.give_order(match @pursuers {
        :computer => pursuer.choose(played.known, edit rng)
        :random => random_order(played.known, edit rng)
      })
    } else if rng.below(3) < @driver.computer_moves_in_3 {
      played.drive(driver.choose(played.engine, played.known, edit rng))
    } else {
      played.drive(aimless_move(played, edit rng))
    }

    seen.push(played)
  }

  seen.filter(position => part.has(position.stage))
}

pub fn Sample.finished(self) -> Game {
  @positions(:whole_game).last() else panic("a game has a start")
}
