import ./testing/towns { engine_at, home, square, three_starts }

test "a chart shows houses, posts, barriers and the posts' reach" {
  var known = Pursuit.new(home)
  known.carry_out(:set_barrier(square("j3")))
  known.carry_out(:wait)
  var chart = Chart.of(known)
  chart.mark(square("k3"), "→2")
  chart.mark(Square { column: 21, row: 2 }, "@")

  lines = chart.lines()
  expect lines.size == 14
  expect lines[0] == "     a  b  c  d  e  f  g  h  i  j  k  l  m  n  o  p  q  r  s  t"
  expect lines[4] == " 3 │ ·  ·  · ██████ ·  ·  · ███ ##X→2 + ██████ ·  ·  · ███ ·  ·  »"
}

test "a row with a house in column t ends at that house" {
  expect Chart.new(three_starts.town).lines()[5..8] == [
    " 4 │███ ·  ·  · ███ ·  ·  ·  ·  ·  ·  ·  ·  ·  ·  ·  ·  ·  ·  ·  »",
    " 5 │██████ ·  · ███ ·  ·  ·  ·  ·  · █████████ ·  ·  ·  ·  · ███",
    " 6 │ ·  · ███ ·  ·  ·  ·  ·  ·  ·  ·  ·  ·  ·  ·  ·  ·  ·  · ███",
  ]
}

test "states on one square show only what they agree on" {
  slow = engine_at("g5", :east, 1)
  expect shared_velocity([slow]) == "→1"
  expect shared_velocity([slow, engine_at("g5", :east, 3)]) == "→?"
  expect shared_velocity([slow, engine_at("g5", :north, 1)]) == "?1"
  expect shared_velocity([slow, engine_at("g5", :north, 2)]) == "??"
}

test "columns line up by characters" {
  expect columns([["→2", "a", "b"], ["long"], ["", "cc", "d"]])
    == ["→2    a   b", "long", "      cc  d"]
}
