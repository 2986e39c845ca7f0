// These read `list` back as a player would, and compare it with the referee's game.
import ./engine { Heading, Speed }
import ./testing/games { samples }
import ./testing/models { late_states, stopped_by, unlikely_states }
import ./testing/reading { percent }
import ./testing/towns { engine_at, square }

// Reads a velocity such as "↘2". The arrows are written out here, to check the table of headings.
fn read_state(place: Str, velocity: Str) -> Engine {
  [arrow, digit] = velocity.char_list() else panic("not a velocity")
  (east, south) = match arrow {
    '→' => (1, 0)
    '↘' => (1, 1)
    '↓' => (0, 1)
    '↙' => (-1, 1)
    '←' => (-1, 0)
    '↖' => (-1, -1)
    '↑' => (0, -1)
    '↗' => (1, -1)
    else => panic("not an arrow")
  }

  heading = Heading.all.first_where(way => (way.east_step, way.south_step) == (east, south))
  speed = Speed.of(Int(digit) - '0')
  engine_at(place, heading else panic("not a heading"), speed else panic("not a speed"))
}

const brackets = ascii_set("()")

// Returns each state that `list` prints, and whether it's in brackets.
fn read_list(known: Pursuit) -> List<(Engine, Bool)> {
  possibilities(known)[1..].flat_map(line => {
    words = line.words().list()
    words[1..].map(word => (read_state(words[0], word.trim_chars(brackets)), word.starts_with("(")))
  })
}

test "list prints every possibility once, with brackets on those that are too late" {
  for played in each(samples).positions(:chase) {
    listed = read_list(played.known)
    expect listed.size == played.known.possible.size
    expect Set.of(listed.map(((state, _)) => state)) == played.known.possible

    bracketed = listed.filter(((_, is_bracketed)) => is_bracketed).map(((state, _)) => state)
    expect Set.of(bracketed) == late_states(played.known)
  }
}

test "a square with too many states for one line goes on to the next" {
  crowd = Heading.all.flat_map(heading => [1, 2, 3].map(speed => engine_at("g5", heading, speed)))
  rows = list_rows(Set.of([engine_at("h5", :east, 1)] + crowd))
  expect rows.map(row => (row.square.name(), row.states.size))
    == [("g5", 12), ("g5", 12), ("h5", 1)]
  expect rows.all(row => list_line(row, Set()).char_count() <= 80)
}

test "list offers the best barriers that can be set now, at their true odds" {
  for played in each(samples).positions(:pursuers_turns) {
    known = played.known
    likely = known.possible.difference(unlikely_states(known))
    best = known.town.streets()
      .filter(at => known.refusal(:set_barrier(at)) is none)
      .map(at => stopped_by(at, likely, known))
      .filter(count => count > 0)
      .sorted_by(count => -count)

    line = barrier_odds(known)
    offers = line.strip_prefix("Best odds to stop it at once: ")?.split_text(", ").list()
    var counts = List<Int>()
    for offer in offers else [] {
      [place, odds] = offer.trim_suffix(".").words().list() else panic("not an offer")
      count = stopped_by(square(place), likely, known)
      expect known.refusal(:set_barrier(square(place))) is none
      expect odds == percent(count, likely.size)
      counts.push(count)
    }

    expect counts == best.first_items(5)
  }
}
