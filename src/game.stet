// The referee. It alone holds the true engine, and every move of either side goes through it.
import random
import ./engine { Engine, Maneuver }
import ./playable { Playable }
import ./pursuit { Order, Pursuit, Sound }
import ./siren
import ./tactics
import ./town { Square, Town }

pub type Ending = escaped | caught | crashed | wound_down
pub type Stage = driving | ordering | over(Ending)
pub type Row = Int where 0 <= it < town.height
pub type IllegalMove {}

// One move of the engine, what it sounded like, and what the pursuers knew once they'd heard it.
pub data Turn { engine: Engine, sound: Sound, known: Pursuit }

pub type Game {
  pub readonly start: Engine,
  pub readonly engine: Engine,
  pub readonly known: Pursuit,
  pub readonly stage: Stage,
  pub readonly turns: List<Turn>,
  pub readonly orders: List<Order>,  // Each follows the turn of the same index.
}
  // The true state is on the pursuers' list now, and was on every turn.
  claim @known.possible.has(@engine)
  claim every turn in @turns { turn.known.possible.has(turn.engine) }

  // The town never changes.
  claim every turn in @turns { turn.known.town == @known.town }

  // Each pitch came from the true position and velocity.
  claim every turn in @turns {
    turn.sound.x == siren.true_pitch(turn.engine, turn.known.posts.x)
      and turn.sound.y == siren.true_pitch(turn.engine, turn.known.posts.y)
  }

  // The turns are the engine's whole route. Each move on it was within the limits, and went through
  // no house, no wall, and no barrier that stood at the time.
  claim @engine == state_after(@start, @turns, @turns.size)
  claim every index, turn in @turns {
    engine.is_legal_move(
      state_after(@start, @turns, index),
      turn.engine,
      turn.known.town,
      turn.known.barriers,
    )
  }

  // Nor did the engine drive off once a barrier had landed on it.
  claim every index, turn in @turns {
    not turn.known.barriers.has(state_after(@start, @turns, index).at)
  }

  // Moves and orders alternate, so there's one order a turn, unless the move ended the game.
  claim @orders.size <= @turns.size <= @orders.size + 1
  claim if @stage == :driving { @orders.size == @turns.size }
  claim if @stage == :ordering { @orders.size < @turns.size }

  // No order follows a move that left town.
  claim every index in 0..@orders.size { not @turns[index].engine.at.is_in_country() }

  // The orders on record were legal, and they alone moved the posts and set the barriers.
  claim is_first_setup(known_after(0, @turns, @known))
  claim every index, order in @orders { pursuit.is_legal_order(@turns[index].known, order) }
  claim every index, order in @orders {
    pursuit.is_carried_out(@turns[index].known, order, known_after(index + 1, @turns, @known))
  }

  // Until a turn's order is given, the pursuers know just what that turn records.
  claim if @orders.size < @turns.size { identical(@known, @turns[@orders.size].known) }

  // No two turns running have a barrier. The claims above come to this only by way of the flag
  // is_barrier_ready, so this one stays to give the rule in a player's terms.
  claim every index in 1..@orders.size {
    @orders[index - 1] is not :set_barrier(_) or @orders[index] is not :set_barrier(_)
  }

  // The game is over just when the engine has escaped, been stopped, or made its twelfth move.
  claim @known.turn == @turns.size <= 12
  claim match engine.true_fate(@engine, @known.town, @known.barriers) {
    :escaped => @stage == :over(:escaped)
    :caught => @stage == :over(:caught)
    :crashed => @stage == :over(:crashed)
    :running => if @turns.size == 12 {
      @stage == :over(:wound_down)
    } else {
      @stage is not :over(_)
    }
  }

  // While the chase is on, every possibility is on a street, where a map can show it.
  claim if @stage is not :over(_) { @known.is_on_streets() }

  // While the chase is on, all that the pursuers know follows from the sounds and their own orders.
  claim if @stage is not :over(_) {
    identical(deduced(@known.town, sounds_of(@turns), @orders), some(@known))
  }

  // So did what they knew on each turn that they answered.
  claim every index in 0..@orders.size {
    identical(
      deduced(@known.town, sounds_of(@turns)[..index + 1], @orders[..index]),
      some(@turns[index].known),
    )
  }

pub spec fn sounds_of(turns: [Turn]) -> [Sound] { turns.map(turn => turn.sound) }

// What the pursuers know of a running engine, worked out without it. A claim can't call a method
// that edits, so the two functions below make those calls for it.
spec fn deduced(town: Town, sounds: [Sound], orders: [Order]) -> Pursuit? {
  decreases sounds.size + orders.size

  if sounds.size > orders.size {
    earlier = try deduced(town, sounds[..sounds.size - 1], orders)
    return after_move(earlier, sounds[sounds.size - 1])
  }

  order = orders.last() else return Pursuit.new(town)
  after_order(try deduced(town, sounds, orders[..orders.size - 1]), order)
}

fn after_move(known: Pursuit, sound: Sound) -> Pursuit? {
  var after = copy known
  after.listen(sound)
  after.keep_fate(:running)
  after
}

fn after_order(known: Pursuit, order: Order) -> Pursuit? {
  var after = copy known
  after.carry_out(order) catch _ { return none }
  after.keep_fate(:running)
  after
}

// The pursuers' side as this many orders left it.
spec fn known_after(orders: Int, turns: [Turn], now: Pursuit) -> Pursuit {
  if 0 <= orders < turns.size { turns[orders].known } else { now }
}

spec fn is_first_setup(known: Pursuit) -> Bool {
  known.posts.x == known.town.post_x
    and known.posts.y == known.town.post_y
    and known.barriers.is_empty()
    and known.is_barrier_ready
}

spec fn state_after(start: Engine, turns: [Turn], moves: Int) -> Engine {
  if 1 <= moves <= turns.size { turns[moves - 1].engine } else { start }
}

pub spec fn Game.true_sound(self) -> Sound { @known.posts.sound_of(@engine) }

pub fn Game.new(chosen: Playable, row: Row) -> Game {
  require chosen.town.start_rows().has(row)
  claim result.engine == engine.starting_on(row) and result.turns.is_empty()
  claim result.known.town == chosen.town

  // The engine could escape from here, and from any other start, if no barrier were set.
  claim every state in result.known.possible { tactics.has_way_out(state, chosen.town, [], 12) }

  town = chosen.town
  start = engine.starting_on(row)

  // It hasn't crashed already, since it has a way out.
  prove playable.can_escape_from(town, row)
  Game { start, engine: start, known: Pursuit.new(town), stage: :driving, turns: [], orders: [] }
}

// Draws the engine's start evenly from the town's.
pub fn Game.at_random_start(chosen: Playable, edit rng: random.Rng) -> Game {
  row = rng.choice(chosen.town.start_rows()) else panic("a playable town has a start")
  Game.new(chosen, row)
}

fn ending(fate: engine.Fate, turns_left: Int) -> Ending? {
  match fate {
    :escaped => :escaped
    :caught => :caught
    :crashed => :crashed
    :running => if turns_left == 0 { :wound_down } else { none }
  }
}

pub fn Game.drive(edit self, maneuver: Maneuver) {
  require @stage == :driving
  claim fails == ((old @engine).driven(maneuver, old @known.town, old @known.barriers) is none)
  claim if fails { identical(self, old self) }

  // The move that was asked for is made and recorded, and the past isn't rewritten.
  claim if succeeds { @engine == (old @engine).steered(maneuver) }
  claim if succeeds {
    @turns.size == (old @turns).size + 1 and identical(@turns[..@turns.size - 1], old @turns)
  }

  claim @start == old @start and @orders == old @orders and @known.town == old @known.town

  // The list holds just the states that the pursuers can't tell from the true one.
  claim if succeeds {
    every state: Engine {
      @known.possible.has(state)
        == ((old @known).forecast().has(state)
          and @known.posts.sound_of(state) == @true_sound()
          and engine.true_fate(state, @known.town, @known.barriers)
            == engine.true_fate(@engine, @known.town, @known.barriers))
    }
  }

  (town, barriers) = (@known.town, @known.barriers)
  next = @engine.driven(maneuver, town, barriers) else fail IllegalMove {}
  sound = @known.posts.hear(next)
  fate = next.fate(town, barriers)

  prove engine.is_legal_move(@engine, next, town, barriers) and not barriers.has(@engine.at)
  @engine = next
  @known.listen(sound)
  prove @known.possible.has(next)
  @known.keep_fate(fate)
  prove every state in @known.possible {
    @known.town.is_open(state.at.column, state.at.row, @known.barriers)
      and engine.true_fate(state, @known.town, @known.barriers) == fate
  }

  @turns.push(Turn { engine: next, sound, known: @known })
  @stage = if ending(fate, @known.turns_left()) is some(end) { :over(end) } else { :ordering }
}

pub fn Game.give_order(edit self, order: Order) {
  require @stage == :ordering
  claim fails == ((old @known).refusal(order) is not none)
  claim if fails { identical(self, old self) }
  claim @engine == old @engine

  // The order that was given is recorded, and the past isn't rewritten.
  claim if succeeds { @orders == old @orders + [order] }
  claim @start == old @start and identical(@turns, old @turns) and @known.town == old @known.town

  // An order takes off the list just the states that would have met another fate.
  claim if succeeds {
    every state: Engine {
      @known.possible.has(state)
        == ((old @known).possible.has(state)
          and engine.true_fate(state, @known.town, @known.barriers)
            == engine.true_fate(@engine, @known.town, @known.barriers))
    }
  }

  @known.carry_out(order)
  fate = @engine.fate(@known.town, @known.barriers)
  @known.keep_fate(fate)
  @orders.push(order)
  @stage = if ending(fate, @known.turns_left()) is some(end) { :over(end) } else { :driving }
}
