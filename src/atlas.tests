// test/towns.sh checks the houses of every numbered town, and who wins in the first 200.
import ./plan

test "a number keeps its town from one release to the next" {
  expect plan.lines(numbered(17).town) == [
    "....................",
    ".........#...##.....",
    ".........#...##.....",
    ".........#..........",
    ".##.................",
    "..........##...#....",
    "...##......##Y.#....",
    "...##..........#....",
    ".........###......##",
    "........X.........##",
    "....................",
  ]
}

test "no two of the first 200 towns have the same houses, and both posts move around" {
  set_time_limit(120s)
  towns = List.filled_by(200, index => numbered(index + 1).town)
  expect Set.of(towns.map(town => town.streets())).size == 200
  expect Set.of(towns.map(town => town.post_x)).size >= 50
  expect Set.of(towns.map(town => town.post_y)).size >= 50
  for town in towns { expect plan.read(plan.lines(town).join("\n")) == town }
}
