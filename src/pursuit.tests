import ./testing/towns { engine_at, home, square, three_starts }

test "at first, the engine may be on any row of the first column" {
  expect Pursuit.new(home).possible.map(state => state.at.name())
    == ["a1", "a2", "a3", "a4", "a5", "a6", "a7", "a8", "a9", "a10", "a11"]
}

test "in another town, the list begins with its starts, and the posts are where it has them" {
  known = Pursuit.new(three_starts.town)
  expect known.possible.map(state => state.at.name()) == ["a2", "a6", "a10"]
  expect known.posts == Posts { x: square("d3"), y: square("p8") }
}

test "a slow engine sounds high only when it heads straight at a post" {
  var pursuit = Pursuit.new(home)
  pursuit.listen(Sound { x: :high, y: :steady })
  expect pursuit.possible.has(engine_at("b3", :east, 1))
  expect not pursuit.possible.has(engine_at("b4", :east, 1))
  expect pursuit.turns_left() == 11
}

test "a barrier that catches nothing rules out its square" {
  var pursuit = Pursuit {
    ..Pursuit.new(home),
    possible: Set.of([
      engine_at("j5", :east, 1),
      engine_at("h5", :east, 3),
      engine_at("j7", :east, 1),
    ]),
  }

  pursuit.carry_out(:set_barrier(square("j5")))
  pursuit.keep_fate(:running)
  expect pursuit.possible.keys() == [engine_at("j7", :east, 1)]
}

test "a post moves up to two squares, to a free street" {
  var pursuit = Pursuit.new(home)
  expect pursuit.carry_out(:move_post(:x, square("h3"))) fails :too_far_to_walk
  expect pursuit.carry_out(:move_post(:x, square("i3"))) fails :not_a_street
  expect pursuit.carry_out(:move_post(:x, square("k3"))) fails :post_there
  pursuit.carry_out(:move_post(:x, square("m5")))
  pursuit.carry_out(:move_post(:y, square("l7")))
  expect pursuit.carry_out(:move_post(:y, square("m5"))) fails :post_there
  expect pursuit.posts == Posts { x: square("m5"), y: square("l7") }
}

test "a barrier goes on a free street within two squares of a post, but not two turns running" {
  var pursuit = Pursuit.new(home)
  expect pursuit.carry_out(:set_barrier(square("h3"))) fails :out_of_reach
  expect pursuit.carry_out(:set_barrier(square("m2"))) fails :not_a_street
  pursuit.carry_out(:set_barrier(square("i5")))
  expect pursuit.carry_out(:set_barrier(square("k3"))) fails :not_ready
  pursuit.carry_out(each(Order.wait, Order.move_post(:x, square("j4"))))
  expect pursuit.carry_out(:set_barrier(square("i5"))) fails :barrier_there
  pursuit.carry_out(:set_barrier(square("m11")))
  expect pursuit.barriers == [square("i5"), square("m11")]
}
