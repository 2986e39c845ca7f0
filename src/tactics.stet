// What both computer players work out about a list of possibilities: which states can still get
// out of town, and where a barrier would stop them.
part search_proof

import ./engine { Engine, Heading }
import ./town { Square, Town }

// Whether legal moves can take the engine out of town in this many or fewer, past these barriers.
pub spec fn has_way_out(state: Engine, town: Town, barriers: [Square], moves: Int) -> Bool {
  decreases moves

  if moves <= 0 { return moves == 0 and state.at.column >= 20 }
  state.at.column >= 20 or any next: Engine {
    engine.is_legal_move(state, next, town, barriers)
      and has_way_out(next, town, barriers, moves - 1)
  }
}

// The fewest moves in which each state can escape, if no more barriers are set.
pub type Routes { moves_needed: Map<Engine, Int> }

spec fn needs_at_most(moves_needed: Map<Engine, Int>, state: Engine, moves: Int) -> Bool {
  moves_needed.get(state) is some(needed) and needed <= moves
}

pub spec fn Routes.is_in_time(self, state: Engine, moves: Int) -> Bool {
  needs_at_most(@moves_needed, state, moves)
}

fn all_states(town: Town) -> List<Engine> {
  claim every state: Engine {
    if engine.is_on_street(state, town) { result.has(state) }
  }

  town.streets().flat_map(at => states_on(at))
}

fn states_on(at: Square) -> List<Engine> {
  claim every state: Engine {
    if state.at == at { result.has(state) }
  }

  Heading.all.flat_map(heading => {
    List.filled_by(engine.top_speed, index => Engine { at, heading, speed: index + 1 })
  })
}

spec fn is_listed(comes_from: Map<Engine, List<Engine>>, earlier: Engine, next: Engine) -> Bool {
  comes_from.get(next) is some(states) and states.has(earlier)
}

// Lists the legal moves from the streets, under the state that each ends in.
fn moves_backward(town: Town, barriers: [Square]) -> Map<Engine, List<Engine>> {
  claim every earlier: Engine {
    every next: Engine {
      if is_listed(result, earlier, next) { engine.is_legal_move(earlier, next, town, barriers) }
    }
  }

  claim every earlier: Engine {
    every next: Engine {
      if engine.is_on_street(earlier, town)
          and engine.is_legal_move(earlier, next, town, barriers) {
        is_listed(result, earlier, next)
      }
    }
  }

  var comes_from = Map<Engine, List<Engine>>()
  states = all_states(town)
  for index, state in states {
    invariant has_moves_from(comes_from, states[..index], town, barriers)

    next_states = state.next_states(town, barriers)
    for count, next in next_states {
      invariant has_moves_from(comes_from, states[..index], town, barriers)
      invariant every done in next_states[..count] { is_listed(comes_from, state, done) }

      comes_from.get_or_insert(next, []).push(state)
    }
  }

  comes_from
}

// Searches breadth first, backward from the country.
pub fn Routes.new(town: Town, barriers: [Square]) -> Routes {
  claim every state: Engine {
    every moves: Int {
      if engine.is_on_street(state, town) {
        result.is_in_time(state, moves) == has_way_out(state, town, barriers, moves)
      }
    }
  }

  comes_from = moves_backward(town, barriers)
  var moves_needed = Map<Engine, Int>(), queue = Deque<Engine>()
  exits = comes_from.keys().filter(state => state.at.is_in_country())
  for index, state in exits {
    invariant queue.items() == exits[..index]
    invariant every done in exits[..index] { moves_needed.get(done) == 0 }
    invariant every done, moves in moves_needed { moves == 0 and exits[..index].has(done) }

    moves_needed[state] = 0
    queue.push_back(state)
  }

  while queue.pop_front() is some(state) {
    invariant every exit in exits { moves_needed.get(exit) == 0 }
    invariant are_enough(moves_needed, town, barriers)
    invariant is_in_order(queue.items(), moves_needed)
    invariant every found, moves in moves_needed {
      queue.items().has(found) or is_searched(found, moves, moves_needed, comes_from)
    }

    spec level = moves_needed[state]
    earlier_states = comes_from.get(state) else continue
    for index, earlier in earlier_states {
      invariant every exit in exits { moves_needed.get(exit) == 0 }
      invariant are_enough(moves_needed, town, barriers)
      invariant moves_needed.get(state) == level
      invariant is_in_order(queue.items(), moves_needed)
      invariant every _, moves in moves_needed { moves <= level + 1 }
      invariant every waiting in queue.items() {
        moves_needed.get(waiting) is some(moves) and level <= moves
      }

      invariant every found, moves in moves_needed {
        found == state
          or queue.items().has(found)
          or is_searched(found, moves, moves_needed, comes_from)
      }

      invariant every done in earlier_states[..index] { moves_needed.has(done) }

      if moves_needed.has(earlier) { continue }
      prove is_listed(comes_from, earlier, state)
      prove engine.is_legal_move(earlier, state, town, barriers)
      prove has_way_out(earlier, town, barriers, level + 1)
      moves_needed[earlier] = moves_needed[state] + 1
      queue.push_back(earlier)
    }
  }

  prove misses_no_move(moves_needed, town, barriers)
  prove every state: Engine {
    every moves: Int {
      if engine.is_on_street(state, town) {
        needs_at_most(moves_needed, state, moves) == has_way_out(state, town, barriers, moves)
      }
    }
  } by {
    table_is_exact(moves_needed, town, barriers, state, moves)
  }

  Routes { moves_needed }
}

// Returns how many turns the engine could waste and still escape, or none if it's too late.
pub fn Routes.spare_turns(self, state: Engine, turns_left: Int) -> Int? {
  claim (result is not none) == @is_in_time(state, turns_left)

  needed = try @moves_needed.get(state)
  if needed <= turns_left { turns_left - needed } else { none }
}

// Whether the engine gets out past these barriers by always taking the move that the routes rate
// best. The routes needn't know of every barrier, so false doesn't mean that there's no way out.
pub fn Routes.leads_past(self, state: Engine, town: Town, barriers: [Square], moves: Int) -> Bool {
  decreases moves
  claim if result { has_way_out(state, town, barriers, moves) }

  if state.at.is_in_country() { return moves >= 0 }
  if moves <= 0 or @spare_turns(state, moves) is none { return false }
  best = state.next_states(town, barriers).max_by(next => @spare_turns(next, moves - 1) else -1)
  best is some(next) and @leads_past(next, town, barriers, moves - 1)
}

pub fn squares_of(states: Set<Engine>) -> Set<Square> { Set.of(states.map(state => state.at)) }

// Lists the streets where one more barrier would stop a running engine: its own square, and any
// that all of its moves cross.
pub fn stopping_squares(state: Engine, town: Town, barriers: [Square]) -> List<Square> {
  ways_on = state.next_states(town, barriers).map(next => next.tracks())
  first_way = ways_on.first() else return []
  unavoidable = first_way.filter(square => ways_on.all(way => way.has(square)))
  [state.at] + unavoidable.filter(square => square.is_in_town())
}

// Gives each square the share of these states that a barrier there would stop, unless that's 0.
pub fn stopping_chances(states: Set<Engine>, town: Town, barriers: [Square]) -> Map<Square, F64> {
  var counts = Map<Square, Int>()
  for state in states {
    for square in stopping_squares(state, town, barriers) { counts.increment(square) }
  }

  Map.of_pairs(counts.map((square, count) => (square, F64(count) / F64(states.size))))
}
