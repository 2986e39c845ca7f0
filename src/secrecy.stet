// Proves that the pursuers learn nothing but what they hear, by comparing two sittings that may
// hide any two engines. Nothing calls this code.
part of session

// Two games at the pursuers' turn, in the same town, with the same sounds and the same orders so
// far. Their engines may have started anywhere, and taken any routes.
spec fn sound_alike(a: Game, b: Game) -> Bool {
  a.stage == :ordering
    and b.stage == :ordering
    and a.known.town == b.known.town
    and a.orders == b.orders
    and game.sounds_of(a.turns) == game.sounds_of(b.turns)
}

// In two such games, the pursuers now know the same, and have just heard the same.
proof fn same_knowledge_now(a: Game, b: Game) {
  claim if sound_alike(a, b) {
    identical(a.known, b.known)
      and a.true_sound() == b.true_sound()
      and a.turns.size == b.turns.size
  }
}

// They also heard and knew the same on every turn so far, which is what the log tells of.
proof fn same_history(a: Game, b: Game) {
  claim if sound_alike(a, b) {
    every index, turn in a.turns {
      identical(turn.known, b.turns[index].known) and turn.sound == b.turns[index].sound
    }
  }
}

// A pursuer's first screen is the same in both, whatever the seeds.
pub fn opening_hides_engine(
  chosen: Playable,
  name: Text?,
  seed_a: Int,
  seed_b: Int,
) -> ProofOnly<Bool> fails nothing {
  claim result

  var a = Session.new(:pursue, seed_a, chosen, name)
  var b = Session.new(:pursue, seed_b, chosen, name)
  told_a = a.open()
  told_b = b.open()
  proof same_knowledge_now(a.game, b.game)
  proof_only(not sound_alike(a.game, b.game) or told_a == told_b)
}

// Any line gets the same reply in both, if they still sound alike afterward. The seeds may differ
// too, except for a hint, whose noise comes from the seed, and for quit, which prints it.
pub fn reply_hides_engine(edit a: Session, edit b: Session, line: Str) -> ProofOnly<Bool>
    fails nothing {
  claim result

  spec typed = command.parse(line)
  spec were_alike = a.role == :pursue
    and b.role == :pursue
    and sound_alike(a.game, b.game)
    and a.is_finished == b.is_finished
    and a.town_name == b.town_name
    and (a.seed == b.seed or typed is not some(:hint | :quit))

  told_a = a.answer(line)
  told_b = b.answer(line)

  spec are_alike = were_alike and sound_alike(a.game, b.game)
  proof same_knowledge_now(a.game, b.game)
  prove if are_alike and typed is some(:log) { told_a == told_b } by {
    same_history(a.game, b.game)
  }

  proof_only(not are_alike or told_a == told_b)
}

// As the pursuers, the computer gives the same order in both, if it draws the same random numbers.
pub fn computer_ignores_engine(edit a: Session, edit b: Session) -> ProofOnly<Bool> fails nothing {
  claim result

  spec were_alike = sound_alike(a.game, b.game) and identical(a.rng, b.rng)
  proof same_knowledge_now(a.game, b.game)
  a.play_computer()
  b.play_computer()
  proof_only(not were_alike or a.game.orders == b.game.orders)
}
