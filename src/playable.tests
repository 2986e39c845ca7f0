import random
import ./pursuit { Pursuit }
import ./testing/models { late_states }
import ./testing/towns { maze, one_start, square, three_starts }
import ./town { height, width }

fn with_houses(town: Town, names: Str) -> Town {
  var built = town
  for at in names.words().map(name => square(name)) { built.houses[at.row][at.column] = true }
  built
}

fn complaint(town: Town) -> Text {
  _ = check(town) catch fault { return fault.message() }
  "none"
}

test "a town with no street in column a is refused" {
  expect complaint(with_houses(one_start.town, "a6"))
    == "there's no start: column a has only houses"
}

test "a street with a post on it is a start" {
  var town = with_houses(one_start.town, "b5 b6 b7")
  town.post_x = square("a6")
  expect check(town) fails :no_escape(square("a6"))
  expect Town { ..one_start.town, post_y: square("a6") }.start_rows() == [5]
}

test "an escape that takes all twelve moves will do, and one that takes more won't" {
  expect Routes.new(maze.town, []).spare_turns(engine.starting_on(5), 12) == 0
  longer = with_houses(maze.town, "f4")
  expect Routes.new(longer, []).spare_turns(engine.starting_on(5), 99) is not none
  expect complaint(longer) == "the engine couldn't escape from a6 within 12 moves"
}

test "the northernmost start with no escape is named" {
  expect check(with_houses(three_starts.town, "b10")) fails :no_escape(square("a10"))
  expect check(with_houses(three_starts.town, "b10 b6")) fails :no_escape(square("a6"))
  expect check(with_houses(three_starts.town, "b10 b2")) fails :no_escape(square("a2"))
}

test "the verdict on crowded towns agrees with trying the routes one by one" {
  var rng = random.new(1), passed = 0
  for _ in 0..100 {
    var town = plan.home
    for _ in 0..45 { town.houses[rng.below(height)][rng.below(width)] = true }
    for at in [town.post_x, town.post_y] { town.houses[at.row][at.column] = false }
    stuck = late_states(Pursuit.new(town)).map(state => state.at).min_by(at => at.row)
    if stuck is some(at) {
      expect check(town) fails :no_escape(at)
    } else {
      expect check(town).town == town
      passed += 1
    }
  }

  expect 20 <= passed <= 80
}
