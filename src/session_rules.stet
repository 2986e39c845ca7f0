// What a sitting promises about each line that's typed, and the terms that its claims use. Only
// claims call this code. `before` and `after` are the sitting as the line found it and left it.
part of session

// The order or the move that a line asks for, if it's the player's to make now, and legal.
spec fn accepted_order(sitting: Session, typed: Command?) -> Order? {
  if sitting.role != :pursue or sitting.game.stage != :ordering { return none }
  some(:order(order)) = typed else return none
  if pursuit.is_legal_order(sitting.game.known, order) { order } else { none }
}

spec fn accepted_move(sitting: Session, typed: Command?) -> Engine? {
  if sitting.role != :drive or sitting.game.stage != :driving { return none }
  some(:number(number)) = typed else return none
  sitting.game.engine.driven(
    try command.numbered(number),
    sitting.game.known.town,
    sitting.game.known.barriers,
  )
}

// The order of a computer that's given no engine. A claim can't make a call that edits, so this
// does.
fn blind_order(known: Pursuit, rng: random.Rng) -> Order {
  var noise = copy rng
  pursuer.choose(known, edit noise)
}

// Whether the computer has given the order that was due, if any, and the engine hasn't moved since.
spec fn has_answered(before: Session, after: Session) -> Bool {
  identical(after.game.turns, before.game.turns)
    and if before.game.stage == :ordering {
      after.game.orders == before.game.orders + [blind_order(before.game.known, before.rng)]
    } else {
      after.game.orders == before.game.orders
    }
}

// The role never changes, and during the chase only `quit` ends the sitting.
spec fn goes_on_until_quit(before: Session, typed: Command?, after: Session) -> Bool {
  after.role == before.role
    and if before.game.stage is not :over(_) {
      after.is_finished == (before.is_finished or typed == :quit)
    }
}

// A question, a mistake or a refusal changes neither the game nor what the computer will do. The
// log and the map change nothing at all, not even the replay's turn.
spec fn asking_is_free(before: Session, typed: Command?, after: Session) -> Bool {
  if typed is some(:log | :map) { return identical(after, before) }
  if accepted_order(before, typed) is none and accepted_move(before, typed) is none {
    identical(after.game, before.game) and identical(after.rng, before.rng)
  }
}

// A legal order is given as it was typed, and takes just one turn.
spec fn gives_the_order(before: Session, typed: Command?, after: Session) -> Bool {
  order = accepted_order(before, typed) else return true
  after.game.orders == before.game.orders + [order] and after.game.stage != :driving
}

// A legal move is made as it was typed, and takes just one turn. The computer answers it from what
// the pursuers know, and its own random numbers.
spec fn makes_the_move(before: Session, typed: Command?, after: Session) -> Bool {
  next = accepted_move(before, typed) else return true
  (earlier, later) = (before.game, after.game)
  later.engine == next
    and later.turns.size == earlier.turns.size + 1
    and later.stage != :ordering
    and if later.orders != earlier.orders {
      later.orders
        == earlier.orders + [blind_order(later.turns[later.turns.size - 1].known, before.rng)]
    }
}

// After an order or `map`, a pursuer is shown the engine's true sound, and the list as it now
// stands.
spec fn shows_the_turn(before: Session, typed: Command?, after: Session, reply: [Text]) -> Bool {
  if (accepted_order(before, typed) is not none or typed == :map)
      and after.game.stage == :ordering {
    reply == pursuer_screen.show(after.game.true_sound(), after.game.known) + after.prompt()
  }
}

// `list`, a pursuer's `hint` and `log` each get their own answer, and nothing more.
spec fn answers_the_question(typed: Command?, after: Session, reply: [Text]) -> Bool {
  (known, stage) = (after.game.known, after.game.stage)
  match typed {
    some(:list) if stage == :ordering => reply == listing.for_pursuer(known) + after.prompt()
    some(:list) if stage == :driving => reply == listing.possibilities(known) + after.prompt()
    some(:hint) if stage == :ordering and after.role == :pursue =>
      reply == [after.hint()] + after.prompt()
    some(:log) => reply == after.log() + after.prompt()
    else => true
  }
}

// A refused order gets the referee's reason, and nothing more.
spec fn explains_a_refusal(
  before: Session,
  typed: Command?,
  after: Session,
  reply: [Text],
) -> Bool {
  if after.role == :pursue
      and before.game.stage == :ordering
      and accepted_order(before, typed) is none
      and typed is some(:order(order)) {
    after.game.known.refusal(order) is some(reason)
      and reply == ["{reason.message}"] + after.prompt()
  }
}
