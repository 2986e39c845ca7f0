// The referee. It alone holds the true engine, and every move of either side goes through it.
import ./engine { Engine, Maneuver }
import ./pursuit { Order, Pursuit, Sound }
import ./siren
import ./town

pub type Ending = escaped | caught | crashed | wound_down
pub type Stage = driving | ordering | over(Ending)
pub type Row = Int where 0 <= it < town.height
pub type IllegalMove {}

// One move of the engine, what it sounded like, and what the pursuers knew once they'd heard it.
pub data Turn { engine: Engine, sound: Sound, known: Pursuit }

pub type Game {
  pub readonly start: Engine,
  pub readonly engine: Engine,
  pub readonly known: Pursuit,
  pub readonly stage: Stage,
  pub readonly turns: List<Turn>,
  pub readonly orders: List<Order>,  // Each follows the turn of the same index.
}
  // The true state is on the pursuers' list now, and was on every turn.
  claim @known.possible.has(@engine)
  claim every turn in @turns { turn.known.possible.has(turn.engine) }

  // Each pitch came from the true position and velocity.
  claim every turn in @turns {
    turn.sound.x == siren.true_pitch(turn.engine, turn.known.posts.x)
      and turn.sound.y == siren.true_pitch(turn.engine, turn.known.posts.y)
  }

  // The turns are the engine's whole route, and each move on it was within the limits.
  claim @engine == state_after(@start, @turns, @turns.size)
  claim every index, turn in @turns {
    engine.obeys_limits(state_after(@start, @turns, index), turn.engine)
  }

spec fn state_after(start: Engine, turns: [Turn], moves: Int) -> Engine {
  if 1 <= moves <= turns.size { turns[moves - 1].engine } else { start }
}

pub fn Game.new(row: Row) -> Game {
  start = engine.starting_on(row)
  Game { start, engine: start, known: Pursuit.new(), stage: :driving, turns: [], orders: [] }
}

fn ending(fate: engine.Fate, turns_left: Int) -> Ending? {
  match fate {
    :escaped => :escaped
    :caught => :caught
    :crashed => :crashed
    :running => if turns_left == 0 { :wound_down } else { none }
  }
}

pub fn Game.drive(edit self, maneuver: Maneuver) {
  require @stage == :driving
  claim fails == ((old @engine).driven(maneuver, old @known.barriers) is none)
  claim if fails { identical(self, old self) }
  claim if succeeds {
    @engine.tracks().all(square => square.is_drivable(@known.barriers))
  }

  barriers = @known.barriers
  next = @engine.driven(maneuver, barriers) else fail IllegalMove {}
  sound = @known.posts.hear(next)
  fate = next.fate(barriers)

  @engine = next
  @known.listen(sound)
  prove @known.possible.has(next)
  @known.keep_fate(fate)
  @turns.push(Turn { engine: next, sound, known: @known })
  @stage = if ending(fate, @known.turns_left()) is some(end) { :over(end) } else { :ordering }
}

pub fn Game.give_order(edit self, order: Order) {
  require @stage == :ordering
  claim fails == ((old @known).refusal(order) is not none)
  claim if fails { identical(self, old self) }
  claim @engine == old @engine

  @known.carry_out(order)
  fate = @engine.fate(@known.barriers)
  @known.keep_fate(fate)
  @orders.push(order)
  @stage = if ending(fate, @known.turns_left()) is some(end) { :over(end) } else { :driving }
}
