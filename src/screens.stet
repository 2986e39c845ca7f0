// What a player is shown during a game. The pursuers' screens are never given the true engine.
import ./chart { Chart }
import ./command
import ./driver { Choice }
import ./engine { Engine, Maneuver }
import ./game { Ending }
import ./outlook { Outlook }
import ./pursuit { Order, Post, Pursuit, Sound }
import ./siren { Pitch }
import ./tactics

pub fn banner(title: Str) -> List<Text> { ["", "══ {title} {"═".repeat(60 - title.char_count())}"] }

fn hearing(post: Post, pitch: Pitch, known: Pursuit) -> Text {
  "Post {chart.post_name(post)} at {known.posts.at(post).name()} hears {pitch.hertz} Hz, "
    + "{pitch.title}: {pitch.meaning}."
}

pub fn sound_lines(sound: Sound, known: Pursuit) -> List<Text> {
  claim result.size == 2
  claim result[0].starts_with("Post X at {known.posts.x.name()} hears {sound.x.hertz} Hz")
  claim result[1].starts_with("Post Y at {known.posts.y.name()} hears {sound.y.hertz} Hz")

  [hearing(:x, sound.x, known), hearing(:y, sound.y, known)]
}

fn readiness(known: Pursuit) -> Str {
  if known.is_barrier_ready { "A barrier is ready." } else { "No barrier this turn." }
}

spec fn is_marked(picture: Chart, state: Engine) -> Bool {
  picture.marks.get(state.at) is some(mark) and chart.is_mark_for(mark, state)
}

fn pursuers_chart(known: Pursuit, likely: Set<Engine>) -> Chart {
  // A likely state's square has a mark that's true of it, and any other square that fits has a ~.
  claim every state in likely { is_marked(result, state) }
  claim every state in known.possible {
    result.marks.get(state.at) == "~" or any other in likely { other.at == state.at }
  }

  var picture = Chart.of(known)
  for state in known.possible {
    invariant every done in known.possible { _rest.has(done) or picture.marks.get(done.at) == "~" }

    picture.mark(state.at, "~")
  }

  groups = likely.keys().group_by(state => state.at)
  prove every square, states in groups {
    any other in likely { other.at == square }
  } by {
    prove likely.has(states[0]) and states[0].at == square
  }

  prove every state in likely { groups.get(state.at) is some(states) and states.has(state) }
  for square, states in groups {
    invariant every state in likely { _rest.has(state.at) or is_marked(picture, state) }
    invariant every state in known.possible {
      picture.marks.get(state.at) == "~" or groups.has(state.at)
    }

    picture.mark(square, chart.shared_velocity(states))
  }

  picture
}

pub spec fn says_no_escape(screen: [Text]) -> Bool {
  screen.last() == "The engine can no longer escape."
}

pub fn pursuer_turn(sound: Sound, known: Pursuit) -> List<Text> {
  claim result[2..4] == sound_lines(sound, known)
  claim result[4..18] == pursuers_chart(known, Outlook.new(known).likely).lines()
  claim if known.is_on_streets() { says_no_escape(result) == outlook.all_are_too_late(known) }

  now = Outlook.new(known)
  picture = pursuers_chart(known, now.likely)
  squares = tactics.squares_of(known.possible).size
  summary =
    "{squares.with_noun("square fits", "squares fit")} what you've heard. " + readiness(known)
  var lines = banner("Turn {known.turn} of {pursuit.max_turns}")
    + sound_lines(sound, known)
    + picture.lines()
    + [summary]
  prove not says_no_escape(lines)
  if now.hopeful.is_empty() { lines.push("The engine can no longer escape.") }

  lines
}

pub fn order_line(order: Order) -> Text {
  match order {
    :wait => "The pursuers wait."
    :move_post(post, to) => "The pursuers move post {chart.post_name(post)} to {to.name()}."
    :set_barrier(at) => "The pursuers set a barrier at {at.name()}."
  }
}

fn choice_row(choice: Choice, offered: [Choice]) -> List<Text> {
  claim if choice.fate == :running { result[2] == "{choice.sound.x.hertz} {choice.sound.y.hertz}" }

  move = "{command.number_of(choice.maneuver)} {choice.maneuver.title}"
  if choice.fate == :escaped { return [move, "escape!"] }

  place = "{choice.engine.at.name()} {chart.velocity(choice.engine)}"
  if choice.fate == :crashed { return [move, place, "crash!"] }

  alike = offered
    .filter(other => other != choice and other.fate == :running and other.sound == choice.sound)
    .map(other => "{command.number_of(other.maneuver)}")
  [
    move,
    place,
    "{choice.sound.x.hertz} {choice.sound.y.hertz}",
    if alike.is_empty() { "-" } else { alike.join(" ") },
    "{choice.cover}",
    "{(100.0 * choice.risk).to_fixed(0)}%",
    if choice.spare_turns is some(turns) { "{turns}" } else { "too late" },
  ]
}

pub fn driver_turn(state: Engine, known: Pursuit) -> List<Text> {
  offered = driver.choices(state, known)

  // No order follows the last move, so there's no barrier to warn of.
  is_last_move = known.turns_left() == 1
  var picture = Chart.of(known, shows_reach: not is_last_move)
  for other in known.possible { picture.mark(other.at, "?") }
  for choice in offered {
    picture.mark(choice.engine.at, "{command.number_of(choice.maneuver)}")
  }

  picture.mark(state.at, "@{state.heading.arrow}")

  heads: List<Text> = ["Move", "To", "X   Y", "Sounds like", "Cover", "Risk", "Spare turns"]
  summary = "You're at {state.at.name()}, heading {state.heading.name} at speed {state.speed}. "
    + if is_last_move { "This is your last move." } else { readiness(known) }
  banner("Turn {known.turn + 1} of {pursuit.max_turns}")
    + picture.lines()
    + [summary]
    + chart.columns([heads] + offered.map(choice => choice_row(choice, offered)))
}

pub fn why_illegal(state: Engine, maneuver: Maneuver) -> Text {
  if state.steered(maneuver) is not none { return "A house, a wall or a barrier is in the way." }
  if state.speed == 1 { return "A runaway engine can't stop." }
  "At speed 3, you can only brake or go straight on."
}
