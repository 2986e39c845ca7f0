import ./helpers { engine_at, square }

test "at first, the engine may be on any row of the first column" {
  expect Pursuit.new().possible.map(state => state.at.name())
    == ["a1", "a2", "a3", "a4", "a5", "a6", "a7", "a8", "a9", "a10", "a11"]
}

test "a slow run straight at a post gives the engine's row away" {
  var pursuit = Pursuit.new()
  pursuit.listen(Sound { x: :high, y: :steady })
  expect pursuit.possible.has(engine_at("b3", :east, 1))
  expect not pursuit.possible.has(engine_at("b4", :east, 1))
  expect pursuit.turns_left() == 11
}

test "a barrier that catches nothing rules out its square" {
  var pursuit = Pursuit {
    ..Pursuit.new(),
    possible: Set.of([
      engine_at("j5", :east, 1),
      engine_at("h5", :east, 3),
      engine_at("j7", :east, 1),
    ]),
  }

  pursuit.carry_out(:set_barrier(square("j5")))
  pursuit.keep_fate(:running)
  expect pursuit.possible.keys() == [engine_at("j7", :east, 1)]
}

test "a post moves up to two squares, to a free street" {
  var pursuit = Pursuit.new()
  expect pursuit.carry_out(:move_post(:x, square("h3"))) fails :too_far_to_walk
  expect pursuit.carry_out(:move_post(:x, square("i3"))) fails :not_a_street
  expect pursuit.carry_out(:move_post(:x, square("k3"))) fails :post_there
  pursuit.carry_out(:move_post(:x, square("m5")))
  pursuit.carry_out(:move_post(:y, square("l7")))
  expect pursuit.carry_out(:move_post(:y, square("m5"))) fails :post_there
  expect pursuit.posts == Posts { x: square("m5"), y: square("l7") }
}

test "three barriers can be set, on streets within three squares of a post" {
  var pursuit = Pursuit.new()
  expect pursuit.carry_out(:set_barrier(square("g3"))) fails :out_of_reach
  expect pursuit.carry_out(:set_barrier(square("m2"))) fails :not_a_street
  pursuit.carry_out(:set_barrier(square("h6")))
  expect pursuit.carry_out(:set_barrier(square("h6"))) fails :barrier_there
  pursuit.carry_out(:set_barrier(square("n11")))
  pursuit.carry_out(:set_barrier(square("k3")))
  expect pursuit.carry_out(:set_barrier(square("k4"))) fails :no_barriers_left
  expect pursuit.barriers == [square("h6"), square("n11"), square("k3")]
}
