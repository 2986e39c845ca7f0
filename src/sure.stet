// Finds the sure barriers: those that take away the engine's last way out, wherever it may be.
import ./outlook { Outlook }
import ./pursuit { Order, Pursuit }
import ./tactics { Routes }
import ./town { Square }

// It can be set now, some possibility can still escape, and once it's set, none can.
pub spec fn is_sure(at: Square, known: Pursuit) -> Bool {
  pursuit.is_legal_order(known, :set_barrier(at))
    and not outlook.all_are_too_late(known)
    and stops_all(at, known)
}

// Each possibility would be caught, or have no way out by the twelfth move, as after a crash.
spec fn stops_all(at: Square, known: Pursuit) -> Bool {
  every state in known.possible {
    state.at == at or outlook.is_too_late_past(known.barriers + [at], state, known)
  }
}

// Whether this order is anything but a sure barrier, though there is one.
pub spec fn is_passed_up(order: Order, known: Pursuit) -> Bool {
  (any at: Square { is_sure(at, known) }) and not (order is :set_barrier(at) and is_sure(at, known))
}

// `routes` are from before the barrier is set.
fn shuts_in(at: Square, known: Pursuit, routes: Routes) -> Bool {
  claim if known.is_on_streets() { result == stops_all(at, known) }

  (town, barriers, moves) = (known.town, known.barriers + [at], known.turns_left())

  // Most barriers are easy to drive around, and a new search for each would make replies slow.
  if known.possible.any(
    state => state.at != at and routes.leads_past(state, town, barriers, moves)
  ) {
    return false
  }

  Outlook.past(barriers, known).hopeful.all(state => state.at == at)
}

// Lists them by column, and then by row.
pub fn barriers(known: Pursuit) -> List<Square> {
  claim if known.is_on_streets() {
    every at: Square { result.has(at) == is_sure(at, known) }
  }

  if not known.is_barrier_ready { return [] }
  now = Outlook.new(known)
  if now.hopeful.is_empty() { return [] }

  known.town.streets()
    .filter(at => known.refusal(:set_barrier(at)) is none and shuts_in(at, known, now.routes))
    .sorted_by(at => (at.column, at.row))
}
