import random
import ./engine { Maneuver }
import ./siren
import ./testing/games { Sample, aimless_move, away_samples, home_game, home_samples, samples }
import ./testing/reading { background, cells, expect_town, post_flag, shown }
import ./testing/towns { square }

// The engine runs flat out along row 5, and crashes at i5 with a barrier ahead.
fn short_game() -> Game {
  var played = home_game(4)
  played.drive(:rush)
  played.give_order(:move_post(:x, square("j4")))
  played.drive(:rush)
  played.give_order(:wait)
  played.drive(:straight)
  played.give_order(:set_barrier(square("k5")))
  played
}

// The same with no barrier, so that it escapes on its seventh move.
fn flat_out() -> Game {
  var played = home_game(4)
  for maneuver in [Maneuver.rush, :rush] + List.filled(5, Maneuver.straight) {
    played.drive(maneuver)
    if played.stage == :ordering { played.give_order(:wait) }
  }

  played
}

test "the summary shows the route, every guess and the barriers" {
  played = short_game()
  lines = summary(played)
  for number, name in ["a5", "c5", "f5", "i5"] {
    expect shown(lines, square(name)).ends_with("{number} ")
  }

  guesses = played.turns.map(turn => pursuer.best_guess(turn.known))
  for street in played.known.town.streets() {
    expect shown(lines, street).starts_with("*") == guesses.has(street)
  }

  expect shown(lines, square("k5")) == " ##"
}

test "the summary has a line for each turn" {
  expect summary(short_game()).last_items(3).map(line => line.words().list().join(" ")) == [
    "1 c5 →2 494 494 15 c6 1 x j4",
    "2 f5 →3 494 494 18 e5 1 wait",
    "3 i5 →3 494 494 20 g5 2 barrier k5",
  ]
}

test "the table can stop at an earlier turn, and is only as wide as those rows need" {
  played = flat_out()
  expect turn_table(entries(played, 1, shows_engine: true)) == [
    "Turn  Engine  X   Y    Squares that fit  Guess  Off by  Order",
    "1     c5 →2   494 494  15                c6     1       wait",
  ]
  expect turn_table(entries(played, 7, shows_engine: true))[..2] == [
    "Turn  Engine   X   Y    Squares that fit  Guess  Off by  Order",
    "1     c5 →2    494 494  15                c6     1       wait",
  ]
}

test "a table without the engine doesn't say how far off a guess is, either" {
  expect turn_table(entries(short_game(), 3, shows_engine: false)) == [
    "Turn  Engine  X   Y    Squares that fit  Guess  Off by  Order",
    "1             494 494  15                c6             x j4",
    "2             494 494  18                e5             wait",
    "3             494 494  20                g5             barrier k5",
  ]
}

test "a frame shows the posts and the list as they were on that turn" {
  played = short_game()
  lines = frame(played, 1)
  expect shown(lines, square("k3")).starts_with("X") and shown(lines, square("k5")) == " + "
  expect shown(lines, square("c5")).starts_with(" @")
  fitting = tactics.squares_of(played.turns[0].known.possible)
  for street in played.known.town.streets() {
    expect ["?", "*", "@"].any(mark => shown(lines, street).contains(mark)) == fitting.has(street)
  }

  expect lines.last() == "The pursuers move post X to j4."
  expect shown(frame(played, 2), square("j4")).starts_with("X")
}

test "the move that leaves town has no guess" {
  played = flat_out()
  expect summary(played).last() == "7     escaped"
  expect frame(played, 7).last() == "The engine has left town."
}

// One turn, taken from the positions that a game went through and not from its record.
data Witnessed { moved: Game, ordered: Game }

// Returns the finished game, and its turns.
fn witnessed(sample: Sample) -> (Game, List<Witnessed>) {
  seen = sample.positions(:whole_game)
  turns =
    seen[1..].chunks(2).map(pair => Witnessed { moved: pair[0], ordered: pair[pair.size - 1] })
  (seen[seen.size - 1], turns)
}

// Works out the order from what it changed, and gives it as it's typed and as it's told.
fn Witnessed.order(self) -> (Text, Text)? {
  if @moved.stage != :ordering { return none }
  (before, after) = (@moved.known, @ordered.known)
  if after.barriers.get(before.barriers.size) is some(at) {
    return ("barrier {at.name()}", "The pursuers set a barrier at {at.name()}.")
  }

  (x, y) = (after.posts.x.name(), after.posts.y.name())
  if after.posts.x != before.posts.x { return ("x {x}", "The pursuers move post X to {x}.") }
  if after.posts.y != before.posts.y { return ("y {y}", "The pursuers move post Y to {y}.") }
  ("wait", "The pursuers wait.")
}

fn Witnessed.hertz(self, post: Square) -> Int { siren.pitch(@moved.engine, post).hertz }

fn Witnessed.guess(self) -> Square? {
  if @moved.stage == :over(:escaped) { none } else { pursuer.best_guess(@moved.known) }
}

fn Witnessed.place(self) -> Text {
  state = @moved.engine
  "{state.at.name()} {state.heading.arrow}{state.speed}"
}

fn Witnessed.fits(self, at: Square) -> Bool { @moved.known.possible.any(state => state.at == at) }

fn steps_between(a: Square, b: Square) -> Int {
  max(max(a.column, b.column) - min(a.column, b.column), max(a.row, b.row) - min(a.row, b.row))
}

test "the summary's table gives each turn as it happened" {
  (played, turns) = witnessed(each(samples))
  lines = summary(played)
  expect lines[lines.size - turns.size - 1].words().list().join(" ")
    == "Turn Engine X Y Squares that fit Guess Off by Order"

  for index, turn in turns {
    row = cells(lines.last_items(turns.size)[index])
    guessed = turn.guess() else {
      expect row == ["{index + 1}", "escaped"]
      continue
    }

    posts = turn.moved.known.posts
    var expected: List<Text> = [
      "{index + 1}",
      turn.place(),
      "{turn.hertz(posts.x)} {turn.hertz(posts.y)}",
      "{played.known.town.streets().count(at => turn.fits(at))}",
      guessed.name(),
      "{steps_between(guessed, turn.moved.engine.at)}",
    ]

    if turn.order() is some((typed, _)) { expected.push(typed) }
    expect row == expected
  }
}

// The number of the latest of these turns that ended on a square, or 0 if the engine started there.
fn visit(at: Square, start: Square, turns: [Witnessed]) -> Int? {
  if turns.find_last_where(turn => turn.moved.engine.at == at) is some(index) { return index + 1 }
  if at == start { 0 } else { none }
}

fn route_mark(visited: Int?, has_barrier: Bool) -> Text? {
  match (visited, has_barrier) {
    (none, false) => none
    (none, true) => "##"
    (some(number), true) if number <= 9 => "{number}#"
    (some(number), _) => "{number}"
  }
}

test "the summary's map shows the route, the barriers and the guesses, and nothing else" {
  sample = each(samples)
  (played, turns) = witnessed(sample)
  start = sample.positions(:whole_game)[0].engine.at
  lines = summary(played)
  expect_town(lines, played.known.town)
  guesses = turns.filter_map(turn => turn.guess())
  for at in played.known.town.streets() {
    flag = if guesses.has(at) { "*" } else { " " }
    mark = route_mark(visit(at, start, turns), played.known.barriers.has(at)) else "·"
    expect shown(lines, at) == "{flag}{mark.pad_end(2)}"
  }
}

test "a frame tells what was heard, where the engine was, the guess and the order" {
  (played, turns) = witnessed(each(samples))
  for index, turn in turns {
    lines = frame(played, index + 1)
    expect lines[1].starts_with("══ Replay: turn {index + 1} ")
    posts = turn.moved.known.posts
    expect lines[2].starts_with("Post X at {posts.x.name()} hears {turn.hertz(posts.x)} Hz")
    expect lines[3].starts_with("Post Y at {posts.y.name()} hears {turn.hertz(posts.y)} Hz")

    var expected: List<Text> = ["The engine has left town."]
    if turn.guess() is some(guessed) {
      miss: Text = match steps_between(guessed, turn.moved.engine.at) {
        0 => "dead on"
        1 => "1 square off"
        steps => "{steps} squares off"
      }

      others = if lines[4..18].any(line => line.contains("?")) { " ? fits too." } else { "" }
      expected = [
        "The engine (@) is at {turn.place()}. The guess (*) is {guessed.name()}, {miss}.{others}",
      ]
    }

    if turn.order() is some((_, told)) { expected.push(told) }
    expect lines[18..] == expected
  }
}

test "a frame's map shows the turn as it happened, and nothing from a later one" {
  sample = each(samples)
  (played, turns) = witnessed(sample)
  start = sample.positions(:whole_game)[0].engine.at
  for index, turn in turns {
    (state, known, guessed) = (turn.moved.engine, turn.moved.known, turn.guess())
    barriers = turn.ordered.known.barriers
    lines = frame(played, index + 1)
    expect_town(lines, known.town)
    for at in played.known.town.streets() {
      mark: Text = if at == state.at {
        if guessed == at { "@*" } else { "@{state.heading.arrow}" }
      } else if guessed == at {
        "*"
      } else if route_mark(visit(at, start, turns[..index]), barriers.has(at)) is some(step) {
        step
      } else if turn.fits(at) {
        "?"
      } else {
        background(known, at)
      }

      expect shown(lines, at) == "{post_flag(known, at)}{mark.pad_end(2)}"
    }
  }
}

// The square that the engine started on, and then the one where each move ended.
fn route_of(played: Game) -> List<Square> {
  [played.start.at] + played.turns.map(turn => turn.engine.at)
}

// Plays a game in a sample's town, whose pursuers set every barrier that they can on the route
// behind the engine.
fn trailed_game(sample: Sample) -> Game {
  var rng = random.new(sample.seed)
  var played = Game.at_random_start(sample.town(), edit rng)
  while played.stage == :driving {
    played.drive(aimless_move(played, edit rng))
    if played.stage != :ordering { break }
    known = played.known
    trail = route_of(played)
      .filter(at => at != played.engine.at and known.refusal(:set_barrier(at)) is none)
    closer = played.known.town.streets()
        .filter(to => known.refusal(:move_post(:x, to)) is none)
        .min_by(to => to.distance(played.engine.at))
      else panic("a post can always move")
    played.give_order(
      if rng.choice(trail) is some(at) { :set_barrier(at) } else { :move_post(:x, closer) }
    )
  }

  played
}

// Reads a square as a player would. It has to give a turn that really ended there, and to show a
// barrier just if there is one, unless the turn's two digits leave no room.
fn expect_step(lines: [Text], at: Square, route: [Square], barriers: [Square]) {
  cell = shown(lines, at)
  number = cell.bytes.filter(byte => byte.is_digit()).to_int()
  expect number is some(turn) and route.get(turn) == at
  expect cell.contains("#") == (barriers.has(at) and number is some(0..=9))
}

fn expect_whole_route(played: Game) {
  route = route_of(played)
  whole = summary(played)
  for at in route.filter(at => at.is_in_town()) {
    expect_step(whole, at, route, played.known.barriers)
  }

  // In a frame, only the engine and that turn's guess may cover a step.
  for index, turn in played.turns {
    lines = frame(played, index + 1)
    so_far = route[..index + 1]
    barriers = played.turns.get(index + 1)?.known.barriers else played.known.barriers
    for at in so_far.filter(at => at != turn.engine.at and guess(turn.engine, turn.known) != at) {
      expect_step(lines, at, so_far, barriers)
    }
  }
}

test "wherever the barriers are, the replay shows every step of the route" {
  set_time_limit(120s)
  games = each(home_samples, away_samples).map(sample => trailed_game(sample))
  expect games.count(played => route_of(played).any(at => played.known.barriers.has(at))) >= 12
  for played in games { expect_whole_route(played) }
}

test "a step with two digits is shown too, though a barrier is on it" {
  var played = home_game(4)
  for turn in 1..=12 {
    played.drive(:straight)
    if turn < 12 {
      played.give_order(if turn == 11 { :set_barrier(square("k5")) } else { :wait })
    }
  }

  expect route_of(played)[10] == square("k5")
  expect_whole_route(played)
}

test "the line under a replay's map names each of @, * and ? just when the map shows it" {
  set_time_limit(120s)
  sample = each(samples)
  played = if each(true, false) { trailed_game(sample) } else { sample.finished() }
  for index, turn in played.turns {
    if turn.engine.at.is_in_country() { continue }
    lines = frame(played, index + 1)
    for mark in ["@", "*", "?"] {
      expect lines[18].contains(mark) == lines[4..18].any(line => line.contains(mark))
    }
  }

  whole = summary(played)
  for mark in ["@", "*", "?"] {
    expect whole[16].contains(mark) == whole[2..16].any(line => line.contains(mark))
  }
}

test "each ending says what happened, where, and who won" {
  (ending, line) = each(
    (
      game.Ending.escaped,
      "The siren fades into the country. The engine has escaped: the driver wins!",
    ),
    (game.Ending.caught, "Clang! The barrier lands right on the engine at g5. The pursuers win!"),
    (game.Ending.crashed, "Crash! At g5, it can't brake or turn in time. The pursuers win!"),
    (game.Ending.wound_down, "The clockwork runs down at g5. The pursuers win!"),
  )
  expect outcome(ending, towns.engine_at("g5", :east, 3)) == line
}
