// The driver's choices, and the computer's way of picking one. It keeps the same list as the
// pursuers do, and hides in the part of it that's hardest to stop.
import random
import ./engine { Engine, Fate, Maneuver }
import ./outlook { Outlook }
import ./pursuit { Pursuit, Sound }
import ./tactics

// A legal move, and what would come of it.
pub data Choice {
  maneuver: Maneuver,
  engine: Engine,
  fate: Fate,
  sound: Sound,
  cover: Int,  // How many squares the pursuers would think likely.
  risk: F64,  // The best odds that they would see in a barrier that really stops the engine.
  spare_turns: Int?,  // None if it would be too late to escape.
}

// `known` is as the move would leave it. No order follows the last move.
fn risk(state: Engine, likely: Set<Engine>, known: Pursuit) -> F64 {
  if not known.is_barrier_ready or known.turns_left() == 0 { return 0.0 }
  stopping = tactics.stopping_squares(state, known.town, known.barriers)
  var worst = 0.0
  for square, chance in tactics.stopping_chances(likely, known.town, known.barriers) {
    if stopping.has(square) and known.posts.can_reach(square) { worst = max(worst, chance) }
  }

  worst
}

// A legal move, with the sound and the fate that it would really have.
spec fn is_true_choice(choice: Choice, state: Engine, known: Pursuit) -> Bool {
  engine.is_legal_move(state, choice.engine, known.town, known.barriers)
    and choice.sound == known.posts.sound_of(choice.engine)
    and choice.fate == engine.true_fate(choice.engine, known.town, known.barriers)
}

fn consider(state: Engine, maneuver: Maneuver, known: Pursuit, now: Outlook) -> Choice? {
  claim (result is none) == (state.driven(maneuver, known.town, known.barriers) is none)
  claim if result is some(choice) {
    is_true_choice(choice, state, known)
      and choice.maneuver == maneuver
      and state.steered(maneuver) == choice.engine
  }

  next = try state.driven(maneuver, known.town, known.barriers)
  sound = known.posts.hear(next)
  fate = next.fate(known.town, known.barriers)

  var imagined = copy known
  imagined.listen(sound)
  imagined.keep_fate(fate)
  likely = now.likely_after_move(imagined.possible)

  Choice {
    maneuver,
    engine: next,
    fate,
    sound,
    cover: tactics.squares_of(likely).size,
    risk: risk(next, likely, imagined),
    spare_turns: now.spare_turns_after_move(next),
  }
}

pub fn choices(state: Engine, known: Pursuit) -> List<Choice> {
  claim every choice in result {
    is_true_choice(choice, state, known) and state.steered(choice.maneuver) == choice.engine
  }

  claim every maneuver: Maneuver {
    if state.driven(maneuver, known.town, known.barriers) is not none {
      result.any(choice => choice.maneuver == maneuver)
    }
  }

  now = Outlook.new(known)
  Maneuver.all.filter_map(maneuver => consider(state, maneuver, known, now))
}

// Escaping comes first, then keeping an escape possible, and then not crashing.
fn Choice.priority(self) -> Int {
  if @fate == :escaped { return 3 }
  if @spare_turns is not none { return 2 }
  if @fate == :running { 1 } else { 0 }
}

// A turn or two in hand pays for a swerve around a barrier later on.
fn Choice.appeal(self) -> F64 {
  slack = if @spare_turns is some(turns) { min(turns, 2) } else { 0 }
  F64(@cover).ln() - 8.0 * @risk + 0.3 * F64(slack)
}

// The noise keeps a pursuer from working out the route by knowing this code.
pub fn choose(state: Engine, known: Pursuit, edit rng: random.Rng) -> Maneuver {
  scored = choices(state, known).map(choice => {
    (choice.maneuver, (choice.priority(), choice.appeal() + rng.float()))
  })

  (maneuver, _) = scored.max_by(((_, score)) => score) else panic("a running engine has a move")
  maneuver
}
