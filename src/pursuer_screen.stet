// The screen for the pursuers' turn. It's given only the sound and a Pursuit, and never the true
// engine.
import ./chart { Chart }
import ./engine { Engine }
import ./outlook { Outlook }
import ./pursuit { Pursuit, Sound }
import ./tactics
import ./wording

spec fn is_marked(picture: Chart, state: Engine) -> Bool {
  picture.marks.get(state.at) is some(mark) and chart.is_mark_for(mark, state)
}

fn pursuers_chart(known: Pursuit, likely: Set<Engine>) -> Chart {
  // A likely state's square has a mark that's true of it, and any other square that fits has a ~.
  claim every state in likely { is_marked(result, state) }
  claim every state in known.possible {
    result.marks.get(state.at) == "~" or any other in likely { other.at == state.at }
  }

  var picture = Chart.of(known)
  for state in known.possible {
    invariant every done in known.possible { _rest.has(done) or picture.marks.get(done.at) == "~" }

    picture.mark(state.at, "~")
  }

  groups = likely.keys().group_by(state => state.at)
  prove every square, states in groups {
    any other in likely { other.at == square }
  } by {
    prove likely.has(states[0]) and states[0].at == square
  }

  prove every state in likely { groups.get(state.at) is some(states) and states.has(state) }
  for square, states in groups {
    invariant every state in likely { _rest.has(state.at) or is_marked(picture, state) }
    invariant every state in known.possible {
      picture.marks.get(state.at) == "~" or groups.has(state.at)
    }

    picture.mark(square, chart.shared_velocity(states))
  }

  picture
}

pub spec fn says_no_escape(screen: [Text]) -> Bool {
  screen.last() == "The engine can no longer escape."
}

pub fn show(sound: Sound, known: Pursuit) -> List<Text> {
  claim result[2..4] == wording.sound_lines(sound, known)
  claim result[4..18] == pursuers_chart(known, Outlook.new(known).likely).lines()
  claim if known.is_on_streets() { says_no_escape(result) == outlook.all_are_too_late(known) }

  now = Outlook.new(known)
  picture = pursuers_chart(known, now.likely)
  squares = tactics.squares_of(known.possible).size
  summary = "{squares.with_noun("square fits", "squares fit")} what you've heard. "
    + wording.readiness(known)
  var lines = wording.banner("Turn {known.turn} of {pursuit.max_turns}")
    + wording.sound_lines(sound, known)
    + picture.lines()
    + [summary]
  if now.hopeful.is_empty() { lines.push("The engine can no longer escape.") }

  lines
}
