// The Doppler effect: which note a listening post hears.
import ./engine { Engine }
import ./town { Square }

// The siren plays an A. Listeners can tell a whole tone from the next, and no finer.
pub table Pitch | hertz: Int | title: Str  | meaning: Str {
  very_low      | 349        | "very low"  | "leaving fast"
  low           | 392        | "low"       | "leaving"
  steady        | 440        | "steady"    | "barely nearing or leaving"
  high          | 494        | "high"      | "approaching"
  very_high     | 554        | "very high" | "approaching fast"
}

// The engine's closing speed on a post, times its distance from it.
spec fn approach(engine: Engine, post: Square) -> Int {
  engine.speed * engine.heading.east_step * (post.column - engine.at.column)
    + engine.speed * engine.heading.south_step * (post.row - engine.at.row)
}

// Whether the distance to a post is changing by at least this many squares a turn.
spec fn changes_by(engine: Engine, post: Square, rate: Int) -> Bool {
  east = post.column - engine.at.column
  south = post.row - engine.at.row
  approach(engine, post) != 0
    and approach(engine, post) * approach(engine, post)
      >= rate * rate * (east * east + south * south)
}

pub spec fn true_pitch(engine: Engine, post: Square) -> Pitch {
  is_nearing = approach(engine, post) > 0
  if changes_by(engine, post, 3) {
    return if is_nearing { :very_high } else { :very_low }
  }

  if changes_by(engine, post, 1) {
    return if is_nearing { :high } else { :low }
  }

  :steady
}

// An engine on the post's own square is passing it, and sounds steady.
pub fn pitch(engine: Engine, post: Square) -> Pitch {
  claim result == true_pitch(engine, post)

  // A listener is never told that it's coming when it's going, or the other way around.
  claim if result.hertz > 440 { approach(engine, post) > 0 }
  claim if result.hertz < 440 { approach(engine, post) < 0 }

  east = post.column - engine.at.column
  south = post.row - engine.at.row
  closing = engine.speed * (engine.heading.east_step * east + engine.heading.south_step * south)

  // Comparing squares keeps this exact where a speed is right on a boundary.
  distance_squared = east * east + south * south
  if closing == 0 or closing * closing < distance_squared { return :steady }
  is_fast = closing * closing >= 9 * distance_squared
  match (closing > 0, is_fast) {
    (true, true) => :very_high
    (true, false) => :high
    (false, false) => :low
    (false, true) => :very_low
  }
}
