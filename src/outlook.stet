// Which of the pursuers' possibilities are too late to escape, and which are likely.
import ./engine { Engine }
import ./pursuit { Pursuit }
import ./tactics { Routes }
import ./town { Square }

// No legal moves would get it out of town by the twelfth, past these barriers.
pub spec fn is_too_late_past(barriers: [Square], state: Engine, known: Pursuit) -> Bool {
  not tactics.has_way_out(state, known.town, barriers, 12 - known.turn)
}

// It's too late even if no more barriers are set.
pub spec fn is_too_late(state: Engine, known: Pursuit) -> Bool {
  is_too_late_past(known.barriers, state, known)
}

pub spec fn all_are_too_late(known: Pursuit) -> Bool {
  every state in known.possible { is_too_late(state, known) }
}

// A driver means to escape, so the likely states are those that still can, if there are any.
pub spec fn is_likely(state: Engine, known: Pursuit) -> Bool {
  known.possible.has(state) and (not is_too_late(state, known) or all_are_too_late(known))
}

// Making one searches the whole town, which is most of the work in any reply.
pub type Outlook {
  pub readonly hopeful: Set<Engine>,  // The possibilities that aren't too late.
  pub readonly likely: Set<Engine>,
  pub readonly routes: Routes,
  turns_left: Int,
}

fn in_time(states: Set<Engine>, routes: Routes, turns_left: Int) -> Set<Engine> {
  claim every state: Engine {
    result.has(state) == (states.has(state) and routes.is_in_time(state, turns_left))
  }

  states.filter(state => routes.spare_turns(state, turns_left) is not none)
}

fn likely_among(states: Set<Engine>, hopeful: Set<Engine>) -> Set<Engine> {
  if hopeful.is_empty() { states } else { hopeful }
}

// The outlook if these were the barriers.
pub fn Outlook.past(barriers: [Square], known: Pursuit) -> Outlook {
  claim every state in result.hopeful { known.possible.has(state) }
  claim every state in known.possible {
    if engine.is_on_street(state, known.town) {
      result.hopeful.has(state) == not is_too_late_past(barriers, state, known)
    }
  }

  (routes, turns_left) = (Routes.new(known.town, barriers), known.turns_left())
  hopeful = in_time(known.possible, routes, turns_left)
  likely = likely_among(known.possible, hopeful)
  Outlook { hopeful, likely, routes, turns_left }
}

pub fn Outlook.new(known: Pursuit) -> Outlook {
  claim if known.is_on_streets() { result.hopeful.is_empty() == all_are_too_late(known) }
  claim if known.is_on_streets() {
    every state: Engine { result.likely.has(state) == is_likely(state, known) }
  }

  Outlook.past(known.barriers, known)
}

// Picks the likely ones from states that the engine may be in after its next move.
pub fn Outlook.likely_after_move(self, states: Set<Engine>) -> Set<Engine> {
  likely_among(states, in_time(states, @routes, @turns_left - 1))
}

// Returns none if a move to this state would leave the engine too late.
pub fn Outlook.spare_turns_after_move(self, state: Engine) -> Int? {
  @routes.spare_turns(state, @turns_left - 1)
}
