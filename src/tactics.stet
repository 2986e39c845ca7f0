// What both computer players work out about a list of possibilities: which states can still get
// out of town, and where a barrier would stop them.
import ./engine { Engine, Heading }
import ./town { Square }

// The fewest moves in which each state can escape, if no more barriers are set.
pub type Routes { moves_needed: Map<Engine, Int> }

fn all_states() -> List<Engine> {
  var states = List<Engine>()
  for at in town.streets() {
    for heading in Heading.all {
      for speed in 1..=engine.top_speed { states.push(Engine { at, heading, speed }) }
    }
  }

  states
}

// Searches breadth first, backward from the country.
pub fn Routes.new(barriers: [Square]) -> Routes {
  var comes_from = Map<Engine, List<Engine>>()
  for state in all_states() {
    for next in state.next_states(barriers) { comes_from.get_or_insert(next, []).push(state) }
  }

  var moves_needed = Map<Engine, Int>(), queue = Deque<Engine>()
  for state in comes_from.keys().filter(state => state.at.is_in_country()) {
    moves_needed[state] = 0
    queue.push_back(state)
  }

  while queue.pop_front() is some(state) {
    earlier_states = comes_from.get(state) else continue
    for earlier in earlier_states {
      if moves_needed.has(earlier) { continue }
      moves_needed[earlier] = moves_needed[state] + 1
      queue.push_back(earlier)
    }
  }

  Routes { moves_needed }
}

// Returns how many turns the engine could waste and still escape, or none if it's too late.
pub fn Routes.spare_turns(self, state: Engine, turns_left: Int) -> Int? {
  needed = try @moves_needed.get(state)
  if needed <= turns_left { turns_left - needed } else { none }
}

// Keeps the states that aren't too late to escape.
pub fn Routes.hopeful(self, states: Set<Engine>, turns_left: Int) -> Set<Engine> {
  states.filter(state => @spare_turns(state, turns_left) is not none)
}

// A driver means to escape, so the likely states are those that still can, if there are any.
pub fn Routes.likely(self, states: Set<Engine>, turns_left: Int) -> Set<Engine> {
  hopeful = @hopeful(states, turns_left)
  if hopeful.is_empty() { states } else { hopeful }
}

pub fn squares_of(states: Set<Engine>) -> Set<Square> { Set.of(states.map(state => state.at)) }

// Lists the streets where one more barrier would stop a running engine: its own square, and any
// that all of its moves cross.
pub fn stopping_squares(state: Engine, barriers: [Square]) -> List<Square> {
  ways_on = state.next_states(barriers).map(next => next.tracks())
  first_way = ways_on.first() else return []
  unavoidable = first_way.filter(square => ways_on.all(way => way.has(square)))
  [state.at] + unavoidable.filter(square => square.is_in_town())
}

// Gives each square the share of these states that a barrier there would stop, unless that's 0.
pub fn stopping_chances(states: Set<Engine>, barriers: [Square]) -> Map<Square, F64> {
  var counts = Map<Square, Int>()
  for state in states {
    for square in stopping_squares(state, barriers) { counts.increment(square) }
  }

  Map.of_pairs(counts.map((square, count) => (square, F64(count) / F64(states.size))))
}
