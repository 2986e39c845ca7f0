// Decides whether a town may be played in. A game can only begin in one that has passed.
import ./engine
import ./plan
import ./pursuit
import ./tactics { Routes }
import ./town { Town, height }
import ./town_fault { TownFault }

// Whether the engine, starting on this row, could escape within 12 moves if no barrier were set.
pub spec fn can_escape_from(town: Town, row: Int) -> Bool {
  tactics.has_way_out(engine.starting_on(row), town, [], 12)
}

spec fn has_start(town: Town) -> Bool {
  any row in 0..11 { town.is_paved(0, row) }
}

pub spec fn is_playable(town: Town) -> Bool {
  has_start(town) and every row in 0..11 {
    if town.is_paved(0, row) { can_escape_from(town, row) }
  }
}

spec fn is_dead_end(town: Town, row: Int) -> Bool {
  town.is_paved(0, row) and not can_escape_from(town, row)
}

pub type Playable { pub readonly town: Town }
  claim is_playable(@town)
  claim @town.has_room_for_posts()

pub fn check(town: Town) -> Playable {
  proved require town.has_room_for_posts()
  claim succeeds == is_playable(town)
  claim if succeeds { result.town == town }

  // A refusal is for a fault that the town has, and names the northernmost start with no escape.
  claim (fails :no_start) == not has_start(town)
  claim if fails :no_escape(at) {
    at.column == 0
      and is_dead_end(town, at.row)
      and every row in 0..at.row { not is_dead_end(town, row) }
  }

  if town.start_rows().is_empty() { fail TownFault.no_start }
  routes = Routes.new(town, [])
  for row in 0..height {
    start = engine.starting_on(row)
    if start.at.is_house(town) { continue }
    if routes.spare_turns(start, pursuit.max_turns) is none { fail TownFault.no_escape(start.at) }
  }

  Playable { town }
}

pub fn home() -> Playable {
  check(plan.home) catch _ { panic("the home town is playable") }
}
