// Decides whether a town may be played in. A game can only begin in one that has passed.
import ./engine
import ./plan { Fault }
import ./pursuit
import ./tactics { Routes }
import ./town { Town }

// Whether the engine, starting on this row, could escape within 12 moves if no barrier were set.
pub spec fn can_escape_from(town: Town, row: Int) -> Bool {
  tactics.has_way_out(engine.starting_on(row), town, [], 12)
}

spec fn has_start(town: Town) -> Bool {
  any row in 0..11 { town.is_paved(0, row) }
}

pub spec fn is_playable(town: Town) -> Bool {
  has_start(town) and every row in 0..11 {
    if town.is_paved(0, row) { can_escape_from(town, row) }
  }
}

pub type Playable { pub readonly town: Town }
  claim is_playable(@town)

pub fn check(town: Town) -> Playable {
  claim succeeds == is_playable(town)
  claim if succeeds { result.town == town }

  rows = town.start_rows()
  if rows.is_empty() { fail Fault.no_start }
  routes = Routes.new(town, [])
  for row in rows {
    start = engine.starting_on(row)
    if routes.spare_turns(start, pursuit.max_turns) is none { fail Fault.no_escape(start.at) }
  }

  Playable { town }
}

pub fn home() -> Playable {
  check(plan.home) catch _ { panic("the home town is playable") }
}
