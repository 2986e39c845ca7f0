// Finds the sure barriers: those that take away the engine's last way out, wherever it may be.
import ./pursuit { Order, Pursuit }
import ./tactics { Routes }
import ./town { Square }

// It can be set now, some possibility can still escape, and once it's set, none can.
pub spec fn is_sure(at: Square, known: Pursuit) -> Bool {
  pursuit.is_legal_order(known, :set_barrier(at)) and can_escape(known) and stops_all(at, known)
}

spec fn can_escape(known: Pursuit) -> Bool {
  any state in known.possible {
    tactics.has_way_out(state, known.town, known.barriers, 12 - known.turn)
  }
}

// Each possibility would be caught, or have no way out by the twelfth move, as after a crash.
spec fn stops_all(at: Square, known: Pursuit) -> Bool {
  every state in known.possible {
    state.at == at
      or not tactics.has_way_out(state, known.town, known.barriers + [at], 12 - known.turn)
  }
}

// Whether this order is anything but a sure barrier, though there is one.
pub spec fn is_passed_up(order: Order, known: Pursuit) -> Bool {
  (any at: Square { is_sure(at, known) }) and not (order is :set_barrier(at) and is_sure(at, known))
}

// This holds while the chase is on.
pub spec fn is_on_streets(known: Pursuit) -> Bool {
  every state in known.possible { tactics.is_on_street(state, known.town) }
}

// `routes` are from before the barrier is set.
fn shuts_in(at: Square, known: Pursuit, routes: Routes) -> Bool {
  claim if is_on_streets(known) { result == stops_all(at, known) }

  (town, barriers, moves) = (known.town, known.barriers + [at], known.turns_left())

  // Most barriers are easy to drive around, and a new search for each would make replies slow.
  if known.possible.any(
    state => state.at != at and routes.leads_past(state, town, barriers, moves)
  ) {
    return false
  }

  Routes.new(town, barriers).hopeful(known.possible, moves).all(state => state.at == at)
}

// Lists them by column, and then by row.
pub fn barriers(known: Pursuit) -> List<Square> {
  claim if is_on_streets(known) {
    every at: Square { result.has(at) == is_sure(at, known) }
  }

  if not known.is_barrier_ready { return [] }
  routes = Routes.new(known.town, known.barriers)
  hopeful = routes.hopeful(known.possible, known.turns_left())
  prove if is_on_streets(known) { hopeful.is_empty() == not can_escape(known) }
  if hopeful.is_empty() { return [] }

  known.town.streets()
    .filter(at => known.refusal(:set_barrier(at)) is none and shuts_in(at, known, routes))
    .sorted_by(at => (at.column, at.row))
}
