// These read the screen back as a player would, and compare it with the referee's game.
import ./game { Game }
import ./siren
import ./tactics { Routes }
import ./testing/games { samples }
import ./testing/models { stopped_by, unlikely_states }
import ./testing/reading { background, cells, percent, post_flag, shown }

// The rows of the driver's menu, below its heads.
pub fn menu(played: Game) -> List<List<Text>> {
  lines = show(played.engine, played.known)
  heads = lines.find_where(line => line.starts_with("Move ")) else panic("there's no menu")
  expect lines[heads].words().list().join(" ") == "Move To X Y Sounds like Cover Risk Spare turns"
  lines[heads + 1..].map(line => cells(line))
}

// Has the referee try each number that a driver can type, and returns the games that it allows.
fn tried_moves(played: Game) -> Map<Int, Game> {
  var tried = Map<Int, Game>()
  for number in 1..=9 {
    var next = copy played
    next.drive(command.numbered(number) else panic("there are nine moves")) catch _ { continue }
    tried[number] = next
  }

  tried
}

fn heard(played: Game) -> Text {
  posts = played.known.posts
  "{siren.pitch(played.engine, posts.x).hertz} {siren.pitch(played.engine, posts.y).hertz}"
}

// An engine whose clockwork has just run down still sounds like one that's running.
fn is_running(played: Game) -> Bool { played.stage is :ordering | :over(:wound_down) }

// Names a move by what it did to the engine.
fn move_title(before: Engine, after: Engine) -> Text {
  bend = before.heading.east_step * after.heading.south_step
    - before.heading.south_step * after.heading.east_step
  var words = List<Text>()
  if after.speed != before.speed {
    words.push(if after.speed > before.speed { "faster" } else { "brake" })
  }

  if bend != 0 {
    words.push(if bend > 0 { "right" } else { "left" })
  }

  if words.is_empty() { "straight on" } else { words.join(", ") }
}

// The cover, the risk and the spare turns, in the game that a move has led to.
fn prospects(next: Game) -> List<Text> {
  known = next.known
  likely = known.possible.difference(unlikely_states(known))
  threats = known.town.streets().filter(at => {
    next.stage == :ordering
      and known.refusal(:set_barrier(at)) is none
      and next.engine.fate(known.town, known.barriers + [at]) != :running
  })

  spare = Routes.new(known.town, known.barriers).spare_turns(next.engine, 12 - next.turns.size)
  [
    "{Set.of(likely.map(state => state.at)).size}",
    percent(threats.map(at => stopped_by(at, likely, known)).max() else 0, likely.size),
    if spare is some(turns) { "{turns}" } else { "too late" },
  ]
}

test "the driver's menu has every legal move, with just what would come of it" {
  for played in each(samples).positions(:drivers_turns) {
    tried = tried_moves(played)
    expected = tried.map((number, next) => {
      var row: List<Text> = ["{number} {move_title(played.engine, next.engine)}"]
      if next.stage == :over(:escaped) { return row + ["escape!"] }
      row.push("{next.engine.at.name()} {next.engine.heading.arrow}{next.engine.speed}")
      if next.stage == :over(:crashed) { return row + ["crash!"] }

      alike = tried.keys().filter(other => {
        other != number and is_running(tried[other]) and heard(tried[other]) == heard(next)
      })

      row.push(heard(next))
      row.push(if alike.is_empty() { "-" } else { alike.map(other => "{other}").join(" ") })
      row + prospects(next)
    })

    expect menu(played) == expected
  }
}

test "the driver's map shows the engine, where each move ends, and where else it might be" {
  for played in each(samples).positions(:drivers_turns) {
    (state, known) = (played.engine, played.known)
    lines = show(state, known)
    expect lines[1].starts_with("══ Turn {played.turns.size + 1} of 12 ")

    // It warns of a barrier only if the pursuers have an order left to set one with.
    is_order_left = played.orders.size < 11
    warning = if not is_order_left {
      "This is your last move."
    } else if played.orders.last() is some(:set_barrier(_)) {
      "No barrier this turn."
    } else {
      "A barrier is ready."
    }

    place = "You're at {state.at.name()}, heading {state.heading.name} at speed {state.speed}."
    expect lines.has("{place} {warning}")

    tried = tried_moves(played)
    expect is_order_left or tried.all((_, next) => next.stage is :over(_))
    ends = Map.of_pairs(tried.map((number, next) => (next.engine.at, number)))
    for at in known.town.streets() {
      mark: Text = if at == state.at {
        "@{state.heading.arrow}"
      } else if ends.get(at) is some(number) {
        "{number} "
      } else if known.possible.any(other => other.at == at) {
        "? "
      } else if is_order_left or known.barriers.has(at) {
        background(known, at)
      } else {
        "· "
      }

      expect shown(lines, at) == "{post_flag(known, at)}{mark}"
    }
  }
}
