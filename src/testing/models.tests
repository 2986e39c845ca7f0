// Slow, plain models of the searches. They must never call the code that they check, which is in
// tactics.stet, outlook.stet and sure.stet.
import ../engine { Engine }
import ../pursuit { Pursuit }
import ../town { Square, Town }

// Tries the routes one by one, and notes each state and count of moves that has led nowhere.
fn finds_way_out(
  state: Engine,
  moves: Int,
  town: Town,
  barriers: [Square],
  edit dead_ends: Set<(Engine, Int)>,
) -> Bool {
  if state.at.is_in_country() { return true }
  if state.at.column + 3 * moves < 20 or dead_ends.has((state, moves)) { return false }
  for next in state.next_states(town, barriers) {
    if finds_way_out(next, moves - 1, town, barriers, edit dead_ends) { return true }
  }

  dead_ends.add((state, moves))
  false
}

// The possibilities that have no way out of town by the twelfth move, found without any Routes.
pub fn late_states(known: Pursuit) -> Set<Engine> {
  var dead_ends = Set<(Engine, Int)>()
  known.possible.filter(state => {
    not finds_way_out(state, 12 - known.turn, known.town, known.barriers, edit dead_ends)
  })
}

fn could_escape(known: Pursuit) -> Bool {
  var dead_ends = Set<(Engine, Int)>()
  known.possible.any(state => {
    finds_way_out(state, 12 - known.turn, known.town, known.barriers, edit dead_ends)
  })
}

// Tries a barrier on every street, by column and then by row, and keeps the sure ones.
pub fn sure_squares(known: Pursuit) -> List<Square> {
  if not could_escape(known) { return [] }
  known.town.streets().sorted_by(at => (at.column, at.row)).filter(at => {
    var after = copy known
    after.carry_out(:set_barrier(at)) catch _ { return false }
    after.keep_fate(:running)
    not could_escape(after)
  })
}
