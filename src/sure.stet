// Finds the sure barriers: those that take away the engine's last way out, wherever it may be.
import ./engine { Engine }
import ./pursuit { Pursuit }
import ./tactics { Routes }
import ./town { Square }

// Whether one more barrier would leave each of these states caught, crashed or too late. `routes`
// are from before it's set.
fn shuts_in(at: Square, states: Set<Engine>, known: Pursuit, routes: Routes) -> Bool {
  (barriers, moves) = (known.barriers + [at], known.turns_left())
  missed = states.filter(state => state.at != at)

  // Most barriers are easy to drive around, and a new search for each would make replies slow.
  if missed.any(state => routes.leads_past(state, known.town, barriers, moves)) { return false }
  Routes.new(known.town, barriers).hopeful(missed, moves).is_empty()
}

// Lists them by column, and then by row.
pub fn barriers(known: Pursuit) -> List<Square> {
  if not known.is_barrier_ready { return [] }
  routes = Routes.new(known.town, known.barriers)
  hopeful = routes.hopeful(known.possible, known.turns_left())
  if hopeful.is_empty() { return [] }

  known.town.streets()
    .filter(at => known.refusal(:set_barrier(at)) is none and shuts_in(at, hopeful, known, routes))
    .sorted_by(at => (at.column, at.row))
}
