import ./siren

fn opened(seed: Int) -> Session {
  var sitting = Session.new(seed)
  _ = sitting.open()
  sitting
}

fn Session.says(edit self, line: Str, words: Str) -> Bool {
  @answer(line).join("\n").contains(words)
}

test "an order takes a turn" {
  var sitting = opened(1)
  expect sitting.says("x j4", "Post X at j4 hears")
  expect sitting.says("b k5", "You have 2 barriers left.")
  expect sitting.game.turns.size == 3
}

test "a mistake or a question costs a pursuer nothing" {
  (line, words) = each(
    ("x a1", "at most 2 squares"),
    ("b a1", "within 3 squares"),
    ("b k6", "isn't a street"),
    ("b z1", "don't understand"),
    ("", "Your order?"),
    ("list", "one of these"),
    ("hint", "would type"),
    ("map", "Turn 1 of 12"),
    ("help", "set a barrier"),
  )
  var sitting = opened(1), undisturbed = opened(1)
  expect sitting.says(line, words)
  for _ in 0..3 { expect sitting.answer("wait") == undisturbed.answer("wait") }
}

test "the screen gives the pitches that were really heard" {
  var sitting = opened(each(0..5))
  for _ in 0..5 {
    lines = sitting.answer("wait")
    posts = sitting.game.known.posts
    for (name, at) in [("X", posts.x), ("Y", posts.y)] {
      hertz = siren.pitch(sitting.game.engine, at).hertz
      expect lines.any(line => line.starts_with("Post {name} at {at.name()} hears {hertz} Hz"))
    }
  }
}
