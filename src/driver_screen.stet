// The screen for the driver's turn: a map with the true engine on it, and a menu of its moves.
import ./chart { Chart }
import ./command
import ./driver { Choice }
import ./engine { Engine, Maneuver }
import ./pursuit { Pursuit }
import ./wording

fn choice_row(choice: Choice, offered: [Choice]) -> List<Text> {
  claim if choice.fate == :running { result[2] == "{choice.sound.x.hertz} {choice.sound.y.hertz}" }

  move = "{command.number_of(choice.maneuver)} {choice.maneuver.title}"
  if choice.fate == :escaped { return [move, "escape!"] }

  place = wording.place(choice.engine)
  if choice.fate == :crashed { return [move, place, "crash!"] }

  alike = offered
    .filter(other => other != choice and other.fate == :running and other.sound == choice.sound)
    .map(other => "{command.number_of(other.maneuver)}")
  [
    move,
    place,
    wording.pitches(choice.sound),
    if alike.is_empty() { "-" } else { alike.join(" ") },
    "{choice.cover}",
    "{(100.0 * choice.risk).to_fixed(0)}%",
    if choice.spare_turns is some(turns) { "{turns}" } else { "too late" },
  ]
}

pub fn show(state: Engine, known: Pursuit) -> List<Text> {
  offered = driver.choices(state, known)

  // No order follows the last move, so there's no barrier to warn of.
  is_last_move = known.turns_left() == 1
  var picture = Chart.of(known, shows_reach: not is_last_move)
  for other in known.possible { picture.mark(other.at, "?") }
  for choice in offered {
    picture.mark(choice.engine.at, "{command.number_of(choice.maneuver)}")
  }

  picture.mark(state.at, "@{state.heading.arrow}")

  heads: List<Text> = ["Move", "To", "X   Y", "Sounds like", "Cover", "Risk", "Spare turns"]
  summary = "You're at {state.at.name()}, heading {state.heading.name} at speed {state.speed}. "
    + if is_last_move { "This is your last move." } else { wording.readiness(known) }
  wording.banner("Turn {known.turn + 1} of {pursuit.max_turns}")
    + picture.lines()
    + [summary]
    + chart.columns([heads] + offered.map(choice => choice_row(choice, offered)))
}

pub fn why_illegal(state: Engine, maneuver: Maneuver) -> Text {
  if state.steered(maneuver) is not none { return "A house, a wall or a barrier is in the way." }
  if state.speed == 1 { return "A runaway engine can't stop." }
  "At speed 3, you can only brake or go straight on."
}
