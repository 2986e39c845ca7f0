// These read each screen back as a player would, and compare it with the referee's game.
import ./game { Game }
import ./siren
import ./tactics { Routes }
import ./testing/games { away_samples, home_samples, samples }
import ./testing/models { all_are_late, stopped_by, unlikely_states }
import ./testing/reading { background, cells, expect_town, percent, post_flag, shown }
import ./testing/towns { home, square }

test "the sample games have the cases that a slip on a screen could hide in" {
  set_time_limit(120s)

  // They all come up in the home town, and again in the others.
  lot = each(home_samples, away_samples)
  all = lot.flat_map(sample => sample.positions(:whole_game))
  for ending in Ending.all { expect all.any(played => played.stage == :over(ending)) }

  turns = all.filter_map(played => played.turns.last())
  for pitch in Pitch.all {
    expect turns.any(turn => (turn.sound.x == pitch) != (turn.sound.y == pitch))
  }

  driving = lot.flat_map(sample => sample.positions(:drivers_turns))
  menus = driving.flat_map(played => menu(played))
  for word in ["escape!", "crash!", "too late"] { expect menus.any(row => row.has(word)) }

  // An engine that a barrier could stop, but for the game being over.
  expect all.any(played => {
    played.stage == :over(:wound_down)
      and played.known.refusal(:set_barrier(played.engine.at)) is none
  })

  ordering = lot.flat_map(sample => sample.positions(:pursuers_turns))
  expect ordering.any(played => unlikely_states(played.known).has(played.engine))
  expect ordering.any(played => shown(pursuers_screen(played), played.engine.at).contains("~"))

  // A driver comes to the twelfth move both with and without a barrier ready.
  twelfth = driving.filter(played => played.turns.size == 11)
  expect Set.of(twelfth.map(played => played.known.is_barrier_ready)).size == 2

  // Each side has a turn when every state is too late.
  for side in [ordering, driving] { expect side.any(played => all_are_late(played.known)) }
}

fn pursuers_screen(played: Game) -> List<Text> {
  turn = played.turns.last() else panic("the engine moves first")
  pursuer_turn(turn.sound, played.known)
}

test "each note is printed with its frequency and its meaning" {
  (pitch, words) = each(
    (Pitch.very_low, "349 Hz, very low: leaving fast."),
    (Pitch.low, "392 Hz, low: leaving."),
    (Pitch.steady, "440 Hz, steady: barely nearing or leaving."),
    (Pitch.high, "494 Hz, high: approaching."),
    (Pitch.very_high, "554 Hz, very high: approaching fast."),
  )
  expect sound_lines(Sound { x: pitch, y: pitch }, Pursuit.new(home))
    == ["Post X at k3 hears {words}", "Post Y at k9 hears {words}"]
}

test "the pursuers' screen gives the turn, the true pitches and how many squares fit" {
  for played in each(samples).positions(:pursuers_turns) {
    lines = pursuers_screen(played)
    expect lines[1].starts_with("══ Turn {played.turns.size} of 12 ")

    posts = played.known.posts
    for index, (name, at) in [("X", posts.x), ("Y", posts.y)] {
      hertz = siren.pitch(played.engine, at).hertz
      expect lines[2 + index].starts_with("Post {name} at {at.name()} hears {hertz} Hz")
    }

    fitting =
      played.known.town.streets().count(at => played.known.possible.any(state => state.at == at))
    summary = lines[18]  // It comes straight after the map.
    expect summary.starts_with("{fitting} square")
    expect summary.ends_with("A barrier is ready.")
      == (played.orders.last() is not some(:set_barrier(_)))
  }
}

fn agreed(signs: [Text]) -> Text {
  if Set.of(signs).size == 1 { signs[0] } else { "?" }
}

test "the pursuers' map marks every square that fits, even one that's too late, and no other" {
  for played in each(samples).positions(:pursuers_turns) {
    known = played.known
    lines = pursuers_screen(played)
    unlikely = unlikely_states(known)
    for at in known.town.streets() {
      here = known.possible.keys().filter(state => state.at == at)
      likely = here.filter(state => not unlikely.has(state))
      mark: Text = if here.is_empty() {
        background(known, at)
      } else if likely.is_empty() {
        "~ "
      } else {
        agreed(likely.map(state => "{state.heading.arrow}"))
          + agreed(likely.map(state => "{state.speed}"))
      }

      expect shown(lines, at) == "{post_flag(known, at)}{mark}"
    }
  }
}

// The rows of the driver's menu, below its heads.
fn menu(played: Game) -> List<List<Text>> {
  lines = driver_turn(played.engine, played.known)
  heads = lines.find_where(line => line.starts_with("Move ")) else panic("there's no menu")
  expect lines[heads].words().list().join(" ") == "Move To X Y Sounds like Cover Risk Spare turns"
  lines[heads + 1..].map(line => cells(line))
}

// Has the referee try each number that a driver can type, and returns the games that it allows.
fn tried_moves(played: Game) -> Map<Int, Game> {
  var tried = Map<Int, Game>()
  for number in 1..=9 {
    var next = copy played
    next.drive(command.numbered(number) else panic("there are nine moves")) catch _ { continue }
    tried[number] = next
  }

  tried
}

fn heard(played: Game) -> Text {
  posts = played.known.posts
  "{siren.pitch(played.engine, posts.x).hertz} {siren.pitch(played.engine, posts.y).hertz}"
}

// An engine whose clockwork has just run down still sounds like one that's running.
fn is_running(played: Game) -> Bool { played.stage is :ordering | :over(:wound_down) }

// Names a move by what it did to the engine.
fn move_title(before: Engine, after: Engine) -> Text {
  bend = before.heading.east_step * after.heading.south_step
    - before.heading.south_step * after.heading.east_step
  var words = List<Text>()
  if after.speed != before.speed {
    words.push(if after.speed > before.speed { "faster" } else { "brake" })
  }

  if bend != 0 {
    words.push(if bend > 0 { "right" } else { "left" })
  }

  if words.is_empty() { "straight on" } else { words.join(", ") }
}

// The cover, the risk and the spare turns, in the game that a move has led to.
fn prospects(next: Game) -> List<Text> {
  known = next.known
  likely = known.possible.difference(unlikely_states(known))
  threats = known.town.streets().filter(at => {
    next.stage == :ordering
      and known.refusal(:set_barrier(at)) is none
      and next.engine.fate(known.town, known.barriers + [at]) != :running
  })

  spare = Routes.new(known.town, known.barriers).spare_turns(next.engine, 12 - next.turns.size)
  [
    "{Set.of(likely.map(state => state.at)).size}",
    percent(threats.map(at => stopped_by(at, likely, known)).max() else 0, likely.size),
    if spare is some(turns) { "{turns}" } else { "too late" },
  ]
}

test "the driver's menu has every legal move, with just what would come of it" {
  for played in each(samples).positions(:drivers_turns) {
    tried = tried_moves(played)
    expected = tried.map((number, next) => {
      var row: List<Text> = ["{number} {move_title(played.engine, next.engine)}"]
      if next.stage == :over(:escaped) { return row + ["escape!"] }
      row.push("{next.engine.at.name()} {next.engine.heading.arrow}{next.engine.speed}")
      if next.stage == :over(:crashed) { return row + ["crash!"] }

      alike = tried.keys().filter(other => {
        other != number and is_running(tried[other]) and heard(tried[other]) == heard(next)
      })

      row.push(heard(next))
      row.push(if alike.is_empty() { "-" } else { alike.map(other => "{other}").join(" ") })
      row + prospects(next)
    })

    expect menu(played) == expected
  }
}

test "the driver's map shows the engine, where each move ends, and where else it might be" {
  for played in each(samples).positions(:drivers_turns) {
    (state, known) = (played.engine, played.known)
    lines = driver_turn(state, known)
    expect lines[1].starts_with("══ Turn {played.turns.size + 1} of 12 ")

    // It warns of a barrier only if the pursuers have an order left to set one with.
    is_order_left = played.orders.size < 11
    warning = if not is_order_left {
      "This is your last move."
    } else if played.orders.last() is some(:set_barrier(_)) {
      "No barrier this turn."
    } else {
      "A barrier is ready."
    }

    place = "You're at {state.at.name()}, heading {state.heading.name} at speed {state.speed}."
    expect lines.has("{place} {warning}")

    tried = tried_moves(played)
    expect is_order_left or tried.all((_, next) => next.stage is :over(_))
    ends = Map.of_pairs(tried.map((number, next) => (next.engine.at, number)))
    for at in known.town.streets() {
      mark: Text = if at == state.at {
        "@{state.heading.arrow}"
      } else if ends.get(at) is some(number) {
        "{number} "
      } else if known.possible.any(other => other.at == at) {
        "? "
      } else if is_order_left or known.barriers.has(at) {
        background(known, at)
      } else {
        "· "
      }

      expect shown(lines, at) == "{post_flag(known, at)}{mark}"
    }
  }
}

test order_line {
  :wait                        => "The pursuers wait."
  :move_post(:x, square("j4")) => "The pursuers move post X to j4."
  :move_post(:y, square("l7")) => "The pursuers move post Y to l7."
  :set_barrier(square("k5"))   => "The pursuers set a barrier at k5."
}

test "a map draws just the town's houses, and an exit on just the rows that end in a street" {
  played = each(samples).positions(:pursuers_turns)[0]
  for lines in [pursuers_screen(played), driver_turn(played.engine, played.known)] {
    expect_town(lines, played.known.town)
  }
}
