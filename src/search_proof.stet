// The terms and the lemmas for the proof that Routes.new finds just the ways out that there are.
part of tactics

// Every legal move from these states is listed.
spec fn has_moves_from(
  comes_from: Map<Engine, List<Engine>>,
  states: [Engine],
  town: Town,
  barriers: [Square],
) -> Bool {
  every earlier in states {
    every next: Engine {
      if engine.is_legal_move(earlier, next, town, barriers) {
        is_listed(comes_from, earlier, next)
      }
    }
  }
}

// Each state can really escape in the moves that it's given.
spec fn are_enough(moves_needed: Map<Engine, Int>, town: Town, barriers: [Square]) -> Bool {
  every state, moves in moves_needed { moves >= 0 and has_way_out(state, town, barriers, moves) }
}

// The nearest states are first in the queue, and none that's found is over a move farther out.
spec fn is_in_order(queue: [Engine], moves_needed: Map<Engine, Int>) -> Bool {
  (every waiting in queue { moves_needed.has(waiting) })
    and (every waiting in queue {
      every _, moves in moves_needed { moves <= moves_needed[waiting] + 1 }
    })
    and every later in 0..queue.size {
      every sooner in 0..later { moves_needed[queue[sooner]] <= moves_needed[queue[later]] }
    }
}

// Each state that leads to this one has been found, and is given at most one move more.
spec fn is_searched(
  state: Engine,
  moves: Int,
  moves_needed: Map<Engine, Int>,
  comes_from: Map<Engine, List<Engine>>,
) -> Bool {
  every earlier: Engine {
    if is_listed(comes_from, earlier, state) { needs_at_most(moves_needed, earlier, moves + 1) }
  }
}

// No legal move leads to an escape that's quicker than the table says.
spec fn misses_no_move(moves_needed: Map<Engine, Int>, town: Town, barriers: [Square]) -> Bool {
  every earlier: Engine {
    every next: Engine {
      if engine.is_on_street(earlier, town)
          and engine.is_legal_move(earlier, next, town, barriers) {
        (next.at.column < 20 or moves_needed.get(next) == 0)
          and if moves_needed.get(next) is some(moves) {
            needs_at_most(moves_needed, earlier, moves + 1)
          }
      }
    }
  }
}

proof fn more_moves_help(state: Engine, town: Town, barriers: [Square], moves: Int, more: Int) {
  decreases moves
  claim if has_way_out(state, town, barriers, moves) and moves <= more {
    has_way_out(state, town, barriers, more)
  }

  if moves > 0 {
    prove every next: Engine {
      if has_way_out(next, town, barriers, moves - 1) and moves <= more {
        has_way_out(next, town, barriers, more - 1)
      }
    } by {
      more_moves_help(next, town, barriers, moves - 1, more - 1)
    }
  }
}

proof fn table_is_exact(
  moves_needed: Map<Engine, Int>,
  town: Town,
  barriers: [Square],
  state: Engine,
  moves: Int,
) {
  require are_enough(moves_needed, town, barriers), misses_no_move(moves_needed, town, barriers)
  decreases moves
  claim if engine.is_on_street(state, town) {
    needs_at_most(moves_needed, state, moves) == has_way_out(state, town, barriers, moves)
  }

  if moves_needed.get(state) is some(needed) {
    more_moves_help(state, town, barriers, needed, moves)
  }

  if moves > 0 and engine.is_on_street(state, town) {
    prove every next: Engine {
      if engine.is_legal_move(state, next, town, barriers)
          and has_way_out(next, town, barriers, moves - 1) {
        needs_at_most(moves_needed, state, moves)
      }
    } by {
      table_is_exact(moves_needed, town, barriers, next, moves - 1)
    }
  }
}
