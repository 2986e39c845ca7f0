// How the fire engine moves, and its limits on braking and turning.
import ./town { Square, Town }

pub const top_speed = 3

// Squares a turn. A runaway engine never stands still.
pub type Speed = Int where 1 <= it <= top_speed

// These go clockwise.
pub table Heading | east_step: Int | south_step: Int | arrow: Str {
  east            | 1              | 0               | "→"
  southeast       | 1              | 1               | "↘"
  south           | 0              | 1               | "↓"
  southwest       | -1             | 1               | "↙"
  west            | -1             | 0               | "←"
  northwest       | -1             | -1              | "↖"
  north           | 0              | -1              | "↑"
  northeast       | 1              | -1              | "↗"
}

// `steer` is in eighths of a circle, clockwise, and `pedal` is the change of speed.
pub table Maneuver | steer: Int | pedal: Int | title: Str {
  brake_left       | -1         | -1         | "brake, left"
  brake            | 0          | -1         | "brake"
  brake_right      | 1          | -1         | "brake, right"
  left             | -1         | 0          | "left"
  straight         | 0          | 0          | "straight on"
  right            | 1          | 0          | "right"
  rush_left        | -1         | 1          | "faster, left"
  rush             | 0          | 1          | "faster"
  rush_right       | 1          | 1          | "faster, right"
}

pub data Engine { at: Square, heading: Heading, speed: Speed }

pub spec fn is_on_street(state: Engine, town: Town) -> Bool {
  town.is_paved(state.at.column, state.at.row)
}

// The limits on one move, said without reference to maneuvers.
pub spec fn obeys_limits(before: Engine, after: Engine) -> Bool {
  // Two compass points are at most 45 degrees apart just when their dot product is positive.
  alignment = before.heading.east_step * after.heading.east_step
    + before.heading.south_step * after.heading.south_step

  before.speed - 1 <= after.speed <= before.speed + 1
    and alignment > 0
    and (before.speed < 3 or after.heading == before.heading)
    and after.at.column == before.at.column + after.speed * after.heading.east_step
    and after.at.row == before.at.row + after.speed * after.heading.south_step
}

// Whether the square that's this many steps behind the engine is open.
spec fn is_open_behind(state: Engine, steps: Int, town: Town, barriers: [Square]) -> Bool {
  town.is_open(
    state.at.column - steps * state.heading.east_step,
    state.at.row - steps * state.heading.south_step,
    barriers,
  )
}

// A move within the limits, which crosses no house, wall or barrier.
pub spec fn is_legal_move(before: Engine, after: Engine, town: Town, barriers: [Square]) -> Bool {
  claim if result { town.is_open(after.at.column, after.at.row, barriers) }

  obeys_limits(before, after)
    and every steps in 0..after.speed { is_open_behind(after, steps, town, barriers) }
}

pub fn starting_on(row: Int) -> Engine {
  claim result.at.column == 0 and result.at.row == row
  claim result.heading == :east and result.speed == 1

  Engine { at: Square { column: 0, row }, heading: :east, speed: 1 }
}

fn Heading.turned(self, eighths: Int) -> Heading { Heading.all[(Int(self) + eighths).floor_mod(8)] }

fn Heading.travel(self, from: Square, steps: Int) -> Square {
  Square { column: from.column + steps * @east_step, row: from.row + steps * @south_step }
}

// Returns the engine after a maneuver in empty country, or none if that's beyond its limits.
pub fn Engine.steered(self, maneuver: Maneuver) -> Engine? {
  claim if result is some(next) { obeys_limits(self, next) }

  if @speed == top_speed and maneuver.steer != 0 { return none }
  speed = try Speed.of(@speed + maneuver.pedal)
  heading = @heading.turned(maneuver.steer)
  Engine { at: heading.travel(@at, speed), heading, speed }
}

// Lists the squares that the engine entered on its latest move, from the last to the first.
pub fn Engine.tracks(self) -> List<Square> {
  claim result.size == @speed
  claim every back, square in result {
    square.column == @at.column - back * @heading.east_step
      and square.row == @at.row - back * @heading.south_step
  }

  List.filled_by(@speed, back => @heading.travel(@at, -back))
}

// Returns the engine after a maneuver, or none if that's beyond its limits or the way is blocked.
pub fn Engine.driven(self, maneuver: Maneuver, town: Town, barriers: [Square]) -> Engine? {
  claim if @steered(maneuver) is some(next) {
    result == if is_legal_move(self, next, town, barriers) { next } else { none }
  }

  claim if @steered(maneuver) is none { result is none }

  next = try @steered(maneuver)
  if next.tracks().all(square => square.is_drivable(town, barriers)) { next } else { none }
}

// The maneuver that changes the engine's velocity in this way, if any does.
spec fn maneuver_between(before: Engine, after: Engine) -> Maneuver {
  steer = if after.heading == before.heading {
    0
  } else if after.heading == before.heading.turned(1) {
    1
  } else {
    -1
  }

  Maneuver.all[3 * (1 + (after.speed - before.speed).sign()) + 1 + steer]
}

// Lists every state that the engine can be in after one more move.
pub fn Engine.next_states(self, town: Town, barriers: [Square]) -> List<Engine> {
  claim every next: Engine {
    result.has(next) == is_legal_move(self, next, town, barriers)
  } by {
    prove if obeys_limits(self, next) { @steered(maneuver_between(self, next)) == next }
  }

  // Each of those legal moves has a maneuver, so a driver can really make it.
  claim every next in result {
    any maneuver: Maneuver { @driven(maneuver, town, barriers) == next }
  }

  Maneuver.all.filter_map(maneuver => @driven(maneuver, town, barriers))
}

// An engine has crashed as soon as every move that's left to it would hit something.
pub type Fate = running | escaped | caught | crashed

pub spec fn true_fate(state: Engine, town: Town, barriers: [Square]) -> Fate {
  if state.at.column >= 20 { return :escaped }
  if barriers.has(state.at) { return :caught }
  if any next: Engine { is_legal_move(state, next, town, barriers) } { :running } else { :crashed }
}

pub fn Engine.fate(self, town: Town, barriers: [Square]) -> Fate {
  claim result == true_fate(self, town, barriers)

  if @at.is_in_country() { return :escaped }
  if barriers.has(@at) { return :caught }
  if @next_states(town, barriers).is_empty() { :crashed } else { :running }
}
