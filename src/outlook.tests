import ./testing/towns { engine_at, home }

test "states that are too late are unlikely, unless all of them are" {
  three_moves_left = Outlook { ..Outlook.new(Pursuit.new(home)), turns_left: 3 }
  near = engine_at("s5", :east, 2)
  far = engine_at("b5", :east, 2)
  expect three_moves_left.likely_after_move(Set.of([near, far])) == Set.of([near])
  expect three_moves_left.likely_after_move(Set.of([far])) == Set.of([far])
}
