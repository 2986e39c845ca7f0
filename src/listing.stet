// What `list` prints. It's given only a Pursuit, and never the true engine.
import ./chart
import ./engine { Engine }
import ./outlook { Outlook }
import ./pursuit { Pursuit }
import ./sure
import ./tactics
import ./town { Square }

fn label(square: Square) -> Text { "  {square.name().pad_end(4)}" }

// As many of one square's states as fit on a line.
data ListRow { square: Square, states: List<Engine> }

spec fn has_row(rows: [ListRow], state: Engine) -> Bool {
  any row in rows { row.square == state.at and row.states.has(state) }
}

fn list_rows(possible: Set<Engine>) -> List<ListRow> {
  claim every state in possible { has_row(result, state) }

  in_order = possible.keys().sorted_by(state => (state.at.column, state.at.row))
  var rows = List<ListRow>()
  for index, state in in_order {
    invariant every earlier in in_order[..index] { has_row(rows, earlier) }

    if rows.last() is some(row) and row.square == state.at and row.states.size < 12 {
      rows[rows.size - 1].states.push(state)
    } else {
      rows.push(ListRow { square: state.at, states: [state] })
    }
  }

  rows
}

fn bracketed(state: Engine) -> Text { "({chart.velocity(state)})" }

fn list_line(row: ListRow, hopeful: Set<Engine>) -> Text {
  claim result.starts_with(label(row.square))
  claim every state in row.states { result.contains(chart.velocity(state)) }
  claim every state in row.states { hopeful.has(state) or result.contains(bracketed(state)) }

  velocities = row.states.map(state => {
    if hopeful.has(state) { chart.velocity(state) } else { bracketed(state) }
  })

  label(row.square) + velocities.join(" ")
}

pub fn possibilities(known: Pursuit) -> List<Text> {
  // Every state on the list is printed, however unlikely, on a line that names its square.
  claim every state in known.possible {
    any line in result {
      line.starts_with(label(state.at)) and line.contains(chart.velocity(state))
    }
  }

  // One that's too late is in brackets, whatever else is on the list.
  claim every state in known.possible {
    if engine.is_on_street(state, known.town) and outlook.is_too_late(state, known) {
      any line in result {
        line.starts_with(label(state.at)) and line.contains(bracketed(state))
      }
    }
  }

  hopeful = Outlook.new(known).hopeful
  rows = list_rows(known.possible)
  listed = rows.map(row => list_line(row, hopeful))

  heading: Text = "The engine is one of these. Any in brackets is too late to escape."
  [heading] + listed
}

pub fn barrier_odds(known: Pursuit) -> Text {
  likely = Outlook.new(known).likely
  best = tactics.stopping_chances(likely, known.town, known.barriers)
    .entry_list()
    .filter(entry => known.refusal(:set_barrier(entry.key)) is none)
    .sorted_by(entry => -entry.value)
    .first_items(5)
    .map(entry => "{entry.key.name()} {(100.0 * entry.value).to_fixed(0)}%")
  if best.is_empty() {
    return "No barrier that can be set now would stop a likely one at once."
  }

  "Best odds to stop it at once: {best.join(", ")}."
}

fn sure_line(squares: [Square]) -> Text {
  "Sure to leave it no escape: {squares.first_items(5).map(at => at.name()).join(", ")}."
}

// The possibilities, and then where to set a barrier. A driver gets only the possibilities, since
// the engine moves before the next barrier. The odds that matter then are the menu's risks.
pub fn for_pursuer(known: Pursuit) -> List<Text> {
  spec with_odds = possibilities(known) + [barrier_odds(known)]

  // There's one line more just when a barrier is sure.
  claim if known.is_on_streets() {
    if any at: Square { sure.is_sure(at, known) } {
      result == with_odds + [sure_line(sure.barriers(known))]
    } else {
      result == with_odds
    }
  }

  var lines = possibilities(known) + [barrier_odds(known)]
  winning = sure.barriers(known)
  if not winning.is_empty() { lines.push(sure_line(winning)) }
  lines
}
