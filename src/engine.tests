import ./testing/towns { engine_at, home, square }

test "the engine turns, changes speed, and then travels" {
  slow = engine_at("g5", :east, 1)
  expect slow.driven(:straight, home, []) == engine_at("h5", :east, 1)
  expect slow.driven(:left, home, []) == engine_at("h4", :northeast, 1)
  expect slow.driven(:rush_right, home, []) == engine_at("i7", :southeast, 2)
}

test "it can't stop, pass top speed, or turn from top speed" {
  expect engine_at("g5", :east, 1).steered(each(:brake_left, :brake, :brake_right)) is none
  expect engine_at("g5", :east, 3).next_states(home, [])
    == [engine_at("i5", :east, 2), engine_at("j5", :east, 3)]
}

test "at middle speed, every maneuver leads somewhere different" {
  next = Engine {
    at: Square { column: 50, row: 0 },
    heading: each(Heading.all),
    speed: 2,
  }.next_states(home, [])

  expect Set.of(next).size == 9
}

test "it can't jump a house or a barrier" {
  expect engine_at("h3", :east, 2).driven(:straight, home, []) is none
  expect engine_at("g5", :east, 3).driven(:straight, home, [square(each("h5", "i5", "j5"))]) is none
}

test "a barrier that stops a fast engine is one that a slower one steers around" {
  expect engine_at("g5", :east, 3).fate(home, [square("i5")]) == :crashed
  expect engine_at("g5", :east, 3).fate(home, [square("j5")]) == :running
  expect engine_at("g5", :east, 2).fate(home, [square("h5")]) == :running
}

test "a barrier on its own square catches it" {
  expect engine_at("g5", :east, 1).fate(home, [square("g5")]) == :caught
}

test "it escapes by leaving the last column" {
  last = engine_at("t5", :east, 1)
  expect last.fate(home, []) == :running
  expect last.driven(:straight, home, []).map(next => next.fate(home, [])) == :escaped
}
