// Slow, plain models of the searches. They must never call the code that they check, which is in
// tactics.stet, outlook.stet and sure.stet.
import ../engine { Engine }
import ../pursuit { Pursuit }
import ../town { Square }

// Tries the routes one by one, and notes the answer for each state and count of moves.
fn finds_way_out(
  state: Engine,
  moves: Int,
  known: Pursuit,
  edit tried: Map<(Engine, Int), Bool>,
) -> Bool {
  if state.at.is_in_country() { return true }
  if state.at.column + 3 * moves < 20 { return false }
  if tried.get((state, moves)) is some(answer) { return answer }
  is_found = state.next_states(known.town, known.barriers)
    .any(next => finds_way_out(next, moves - 1, known, edit tried))
  tried[(state, moves)] = is_found
  is_found
}

// The possibilities that have no way out of town by the twelfth move.
pub fn late_states(known: Pursuit) -> Set<Engine> {
  var tried = Map<(Engine, Int), Bool>()
  known.possible.filter(state => not finds_way_out(state, 12 - known.turn, known, edit tried))
}

pub fn all_are_late(known: Pursuit) -> Bool { late_states(known) == known.possible }

// Tries a barrier on every street, by column and then by row, and keeps the sure ones.
pub fn sure_squares(known: Pursuit) -> List<Square> {
  if all_are_late(known) { return [] }
  known.town.streets().sorted_by(at => (at.column, at.row)).filter(at => {
    var after = copy known
    after.carry_out(:set_barrier(at)) catch _ { return false }
    after.keep_fate(:running)
    all_are_late(after)
  })
}

// The states that are too late to escape, unless all of them are.
pub fn unlikely_states(known: Pursuit) -> Set<Engine> {
  late = late_states(known)
  if late == known.possible { Set() } else { late }
}

// Counts the likely states that the referee would stop, if a barrier were set here.
pub fn stopped_by(at: Square, likely: Set<Engine>, known: Pursuit) -> Int {
  likely.count(state => state.fate(known.town, known.barriers + [at]) != :running)
}
