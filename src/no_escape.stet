// Proves that an engine never escapes once the pursuers have been told that it can't, or have set a
// barrier that they were told is sure. Nothing calls this code.
part of session

spec fn has_all(barriers: [Square], fewer: [Square]) -> Bool {
  every barrier in fewer { barriers.has(barrier) }
}

proof fn barriers_open_no_way(
  state: Engine,
  town: Town,
  fewer: [Square],
  more: [Square],
  moves: Int,
) {
  require has_all(more, fewer)
  decreases moves
  claim if tactics.has_way_out(state, town, more, moves) {
    tactics.has_way_out(state, town, fewer, moves)
  }

  if moves > 0 {
    prove every next: Engine {
      if tactics.has_way_out(next, town, more, moves - 1) {
        tactics.has_way_out(next, town, fewer, moves - 1)
      }
    } by {
      barriers_open_no_way(next, town, fewer, more, moves - 1)
    }
  }
}

// An engine that escaped had a way out after each of its moves: the rest of its route.
proof fn route_was_open(played: Game, index: Int) {
  require played.stage == :over(:escaped), 0 <= index < played.turns.size
  decreases played.turns.size - index
  claim tactics.has_way_out(
    played.turns[index].engine,
    played.known.town,
    played.turns[index].known.barriers,
    11 - index,
  )

  if index + 1 < played.turns.size {
    (turn, next) = (played.turns[index], played.turns[index + 1])
    route_was_open(played, index + 1)
    barriers_open_no_way(
      turn.engine,
      played.known.town,
      turn.known.barriers,
      next.known.barriers,
      11 - index,
    )
  }
}

// `later` is any game that begins with the same turns, whatever either side has played since.
pub proof fn no_escape_is_final(told: Game, later: Game) {
  require told.stage == :ordering
  require told.turns.size <= later.turns.size
  require identical(later.turns[..told.turns.size], told.turns)
  claim if pursuer_screen.says_no_escape(pursuer_screen.show(told.true_sound(), told.known)) {
    later.stage != :over(:escaped)
  }

  last = told.turns.size - 1
  if later.stage == :over(:escaped) {
    route_was_open(later, last)
    prove not outlook.is_too_late(told.engine, told.known)
  }
}

// `later` is any game that begins with the same turns, and then has a barrier set on this square.
pub proof fn sure_barrier_is_final(told: Game, at: Square, later: Game) {
  require told.stage == :ordering
  require told.turns.size <= later.turns.size
  require identical(later.turns[..told.turns.size], told.turns)
  require later.orders.get(told.turns.size - 1) == :set_barrier(at)
  claim if sure.barriers(told.known).has(at) { later.stage != :over(:escaped) }

  last = told.turns.size - 1
  if later.stage == :over(:escaped) {
    route_was_open(later, last + 1)
    next = later.turns[last + 1]
    prove next.known.barriers == told.known.barriers + [at]
    prove tactics.has_way_out(told.engine, told.known.town, next.known.barriers, 11 - last)
    prove told.known.possible.has(told.engine) and told.engine.at != at
    prove not sure.is_sure(at, told.known)
  }
}
