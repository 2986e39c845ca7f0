// These play whole sittings. They're grouped by subject: pursuing, driving, the odds in list, too
// late to escape, sure barriers, hints, help, the replay, the log, secrecy, and any line at all.
import ./atlas
import ./chart
import ./engine { Maneuver }
import ./siren
import ./testing/games { Sample, after_driving, home_game, home_samples, samples, walled_samples }
import ./testing/models { all_are_late, sure_squares }
import ./testing/reading { cells, shown }
import ./testing/towns { corridor, gateway, home, sample_towns, square, three_starts }

// ── Helpers ─────────────────────────────────────────────────────────────────────────────────────

const no_escape: Text = "The engine can no longer escape."
const no_odds: Text = "No barrier that can be set now would stop a likely one at once."

// A sitting that has shown its first screen, and answered the lines typed, which have ; between
// them.
fn opened(role: Role, seed: Int, chosen: Playable = playable.home(), typed: Str = "") -> Session {
  var sitting = Session.new(role, seed, chosen, none)
  _ = sitting.open()
  for line in typed.split(';').filter(line => not line.is_empty()) { _ = sitting.answer(line) }
  sitting
}

// A sitting at this position, for the side whose turn it is, or for the viewer if the game is over.
fn sitting_at(played: Game, seed: Int = 1, viewer: Role = :watch) -> Session {
  role: Role = match played.stage {
    :ordering => :pursue
    :driving => :drive
    :over(_) => viewer
  }

  Session { ..Session.new(role, seed, playable.home(), none), game: played }
}

// The roles take turns at seeing the sample games' replays.
fn viewer_of(sample: Sample) -> Role {
  position = samples.find(sample) else panic("it's one of the samples")
  Role.all[position % Role.all.size]
}

// Drops the prompt from a reply.
fn Session.told(edit self, line: Str) -> List<Text> {
  reply = @answer(line)
  reply[..reply.size - 1]
}

fn Session.says(edit self, line: Str, words: Str) -> Bool {
  @answer(line).join("\n").contains(words)
}

// Asks for a hint, and returns the line that it says to type.
fn Session.advice(edit self) -> Text {
  reply = @answer("hint")
  "{reply[0].trim_prefix("The computer would type: ")}"
}

fn maneuver_to(next: Engine, from: Engine) -> Maneuver {
  Maneuver.all.first_where(move => from.steered(move) == next) else panic("no move leads there")
}

// What a pursuer's list should have after the odds, by the slow model.
fn sure_lines(known: Pursuit) -> List<Text> {
  names = sure_squares(known).first_items(5).map(at => at.name())
  if names.is_empty() { [] } else { ["Sure to leave it no escape: {names.join(", ")}."] }
}

fn last_screen(played: Game) -> List<Text> {
  :over(ending) = played.stage else panic("the game isn't over")
  replay.summary(played) + ["", replay.outcome(ending, played.engine)]
}

// ── Pursuing ────────────────────────────────────────────────────────────────────────────────────

test "the engine can start on any row, as the pursuers' first list supposes" {
  starts = List.filled_by(200, seed => opened(:pursue, seed).game.start)
  expect Set.of(starts) == pursuit.Pursuit.new(home).possible
}

test "an order takes a turn" {
  var sitting = opened(:pursue, 1)
  expect sitting.says("x j4", "Post X at j4 hears")
  expect sitting.says("b k5", "No barrier this turn.")
  expect sitting.game.turns.size == 3
}

test "the screen gives the pitches that were really heard" {
  var sitting = opened(:pursue, each(0..5))
  for _ in 0..5 {
    lines = sitting.answer("wait")
    posts = sitting.game.known.posts
    for (name, at) in [("X", posts.x), ("Y", posts.y)] {
      hertz = siren.pitch(sitting.game.engine, at).hertz
      expect lines.any(line => line.starts_with("Post {name} at {at.name()} hears {hertz} Hz"))
    }
  }
}

test "a mistake or a question costs a pursuer nothing" {
  (line, words) = each(
    ("x a1", "at most 2 squares"),
    ("b a1", "within 2 squares"),
    ("b k6", "isn't a street"),
    ("b z1", "don't understand"),
    ("5", "don't understand"),
    ("", "Your order?"),
    ("list", "one of these"),
    ("hint", "would type"),
    ("map", "Turn 1 of 12"),
    ("log", "Squares that fit"),
    ("help", "set a barrier"),
  )
  var sitting = opened(:pursue, 1), undisturbed = opened(:pursue, 1)
  expect sitting.says(line, words)
  for _ in 0..3 { expect sitting.answer("wait") == undisturbed.answer("wait") }
}

test "each refused order is told its own reason" {
  (first, second, reason) = each(
    ("wait", "x i3", "That square isn't a street."),
    ("wait", "y k6", "That square isn't a street."),
    ("wait", "y n7", "A post can move at most 2 squares in a turn."),
    ("wait", "x k3", "There's a post there already."),
    ("b k5", "b l5", "You can't set barriers two turns running."),
    ("wait", "b n5", "A barrier has to be within 2 squares of a post."),
    ("b k5;wait", "b k5", "There's a barrier there already."),
  )
  var sitting = opened(:pursue, 1, typed: first)
  expect sitting.told(second) == [reason]
}

test "a pursuer's last order is followed by the whole route and the ending" {
  sample = each(samples)
  last_turn = sample.positions(:pursuers_turns).last() else panic("they had a turn")
  order = sample.finished().orders[last_turn.orders.size]
  var sitting = sitting_at(last_turn)
  var told = sitting.told(command.spell(order))
  while sitting.game.stage == :ordering { told = sitting.told("wait") }
  expect told == last_screen(sitting.game)
}

// ── Driving ─────────────────────────────────────────────────────────────────────────────────────

test "a driver's move is answered by the pursuers" {
  var sitting = opened(:drive, 1)
  expect sitting.says("8", "The pursuers move post")
  expect sitting.game.engine.speed == 2 and sitting.game.orders.size == 1
}

test "a driver is told what the posts heard and what the pursuers did, and then sees the new turn" {
  sample = each(samples)
  turns = sample.finished().turns
  for index, before in sample.positions(:drivers_turns) {
    moved = turns[index]
    var sitting = sitting_at(before)
    told = sitting.told("{command.number_of(maneuver_to(moved.engine, from: before.engine))}")

    after = sitting.game
    var expected = List<Text>()
    if after.orders.get(before.orders.size) is some(order) {
      expected += wording.sound_lines(before.known.posts.hear(moved.engine), before.known)
      expected.push(wording.order_line(order))
    }

    expected += if after.stage == :driving {
      driver_screen.show(moved.engine, after.known)
    } else {
      last_screen(after)
    }

    expect told == expected
  }
}

test "a mistake or a question costs a driver nothing" {
  (line, words) = each(
    ("2", "can't stop"),
    ("0", "from 1 to 9"),
    ("b k5", "don't understand"),
    ("wait", "don't understand"),
    ("list", "one of these"),
    ("hint", "would type"),
    ("map", "Sounds like"),
    ("log", "hasn't moved yet"),
    ("help", "make that move"),
  )
  var sitting = opened(:drive, 1), undisturbed = opened(:drive, 1)
  expect sitting.says(line, words)
  expect sitting.answer("5") == undisturbed.answer("5")
}

test "a human driver is held to the engine's limits" {
  var sped_up = after_driving(0, [:rush, :rush])
  sped_up.give_order(:wait)
  var slow = sitting_at(home_game(0)), fast = sitting_at(sped_up)
  expect slow.says("4", "in the way")
  expect fast.says("map", "at speed 3")
  expect fast.says(each("3", "6", "8", "9"), "only brake or go straight on")
  expect slow.game.turns.size == 0 and fast.game.turns.size == 2
}

test "the twelfth move has no risk, since no order follows it" {
  var sitting = opened(:drive, 75, typed: "7;1;6;4;6;8;2;5;9;3;6")
  rows = sitting.told("map").map(line => cells(line))
  expect rows.has(["6 right", "k4 ↙1", "392 494", "9", "2", "0%", "too late"])
}

test "a driver's twelfth screen doesn't warn of a barrier, since no order follows it" {
  var sitting = opened(:drive, 9, typed: "9;3;5;4;6;7;1;9;7")
  expect sitting.told("5").has("You're at o11, heading east at speed 3. A barrier is ready.")
  for line in ["5", "map"] {
    screen = sitting.told(line)
    expect screen.has("You're at r11, heading east at speed 3. This is your last move.")
    expect not screen.any(row => row.contains("+"))
    expect shown(screen, square("i2")) == "X· " and shown(screen, square("e5")) == " ##"
  }

  expect sitting.says("5", "the driver wins!")
}

test "the twelfth screen says that it's the last move when no barrier is ready, too" {
  var sitting = opened(:drive, 25, typed: "8;3;4;5;5;5;5;4;8;2")
  expect sitting.told("9").has("You're at o7, heading east at speed 2. This is your last move.")
  expect not sitting.game.known.is_barrier_ready
}

// ── The odds in list ────────────────────────────────────────────────────────────────────────────

test "list gives the odds just when the game's next step could set a barrier" {
  for played in each(samples).positions(:chase) {
    is_order_next = played.stage == :ordering
    var sitting = sitting_at(played)
    odds: List<Text> = if is_order_next { [listing.barrier_odds(played.known)] } else { [] }
    sure: List<Text> = if is_order_next { sure_lines(played.known) } else { [] }
    told = sitting.told("list")
    expect told == listing.possibilities(played.known) + odds + sure
    expect told.filter(line => line.contains("barrier") or line.contains("odds")) == odds
  }
}

test "a driver isn't told that no barrier would stop them, just before one does" {
  var sitting = opened(:drive, 39, typed: "8")
  expect sitting.told("list").last() == "  c11 →2"
  expect sitting.says("8", "The pursuers win!")
}

test "a driver isn't given odds on the square that they're about to leave" {
  var sitting = opened(:drive, 209, typed: "8;7;2")
  expect sitting.told("list")[1..] == ["  h2  ↗2"]
}

// ── Too late to escape ──────────────────────────────────────────────────────────────────────────

test "pursuers who can't lose any more are told so, and keep their arrows, odds and hint" {
  var sitting = opened(:pursue, 102, typed: "x i1;x g3")
  screen = sitting.told("b e1")
  expect screen.last_items(2)
    == ["4 squares fit what you've heard. No barrier this turn.", no_escape]
  for name in ["a2", "a3", "b1", "b2"] { expect shown(screen, square(name)) == " ↖1" }

  expect sitting.told("list") == [
    "The engine is one of these. Any in brackets is too late to escape.",
    "  a2  (↖1)",
    "  a3  (↖1)",
    "  b1  (↖1)",
    "  b2  (↖1)",
    no_odds,
  ]
  expect sitting.told("map") == screen
  expect sitting.told("hint") == ["The computer would type: x e1"]
}

test "they're told from the turn when the last state is too late, and the game goes on to its end" {
  var sitting = opened(:pursue, 34, typed: "x i1;x g3;b e5;y i10;b f1")
  expect sitting.told("x i5").last() == "25 squares fit what you've heard. A barrier is ready."
  expect sitting.told("list")[17..19] == ["  h6  (↑1)", "  h11 →1"]

  expect sitting.told("b j7").last() == no_escape
  expect sitting.told("list")[1..5] == ["  e4  (→2)", "  f2  (↘1)", "  f10 (↗1)", "  g3  (↘2)"]
  for squares in [7, 13, 17] {
    expect sitting.told("wait").last_items(2)
      == ["{squares} squares fit what you've heard. A barrier is ready.", no_escape]
  }

  ending = sitting.told("wait")
  expect ending.last() == "The clockwork runs down at h7. The pursuers win!"
  expect not ending.has(no_escape)
}

test "they aren't told while another state could escape, though the true engine is too late" {
  var sitting = opened(:pursue, 36, typed: "x j1;x h3;x f3")
  for (order, readiness) in [("b d1", "No barrier this turn."), ("y i7", "A barrier is ready.")] {
    expect sitting.told(order).last() == "13 squares fit what you've heard. {readiness}"
    truth = sitting.game.engine
    expect sitting.told("list").has("  {truth.at.name()}  ({chart.velocity(truth)})")
  }
}

test "a driver's list has brackets too, when every state is too late" {
  var sitting = opened(:drive, 25, typed: "8;3;4;5;5;5;5;4;8;2;9")
  expect sitting.told("list")[1..] == ["  n7  (→2)", "  o7  (→2)", "  p4  (↗2)", "  p6  (→2)"]
  expect not sitting.told("map").has(no_escape)
  expect sitting.told("4").last() == "The clockwork runs down at q5. The pursuers win!"
}

test "only a pursuer's screen says that there's no escape, and just when every state is too late" {
  sample = each(samples)
  for played in sample.positions(:whole_game) {
    is_due = played.stage == :ordering and all_are_late(played.known)
    var sitting = sitting_at(played, viewer: viewer_of(sample))
    screen = sitting.told("map")
    expect screen.count(line => line == no_escape) == if is_due { 1 } else { 0 }
    if is_due {
      expect screen.last() == no_escape and screen[screen.size - 2].contains("what you've heard.")
    }

    for line in ["list", "help", "x a99"] { expect not sitting.told(line).has(no_escape) }
    if played.stage is :over(_) {
      for _ in played.turns { expect not sitting.told("").has(no_escape) }
    }
  }
}

// ── Sure barriers ───────────────────────────────────────────────────────────────────────────────

test "list names the barriers that close a lane, whatever their odds of stopping it at once" {
  var sitting = opened(:pursue, 1, corridor, typed: "wait")
  expect sitting.told("list")[1..]
    == ["  e6  →2", "  f6  →3", no_odds, "Sure to leave it no escape: i6, j6, k6, l6, m6."]

  _ = sitting.answer("wait")
  expect sitting.told("list").last_items(2) == [
    "Best odds to stop it at once: i6 75%, j6 50%, k6 25%.",
    "Sure to leave it no escape: i6, j6, k6, l6, m6.",
  ]

  expect sitting.told("b m6").last() == no_escape
  expect sitting.told("list")[1..] == ["  i6  (→2)", "  j6  (→3) (→2)", no_odds]
}

test "list names a barrier that only makes the engine too late" {
  var sitting = opened(:pursue, 354, typed: "y i11;y g9;y e7;y c5;b b3;x i1")
  expect sitting.told("list")[1..]
    == ["  d1  (↗1)", "  f1  →2", no_odds, "Sure to leave it no escape: g1, h1, i1, j1, k1."]
  expect sitting.told("b k1").last() == no_escape
  expect sitting.told("list")[1..] == ["  f1  (→2)", "  h1  (→2)", no_odds]
}

test "list names a distant gate, on just the turns when a barrier is ready" {
  var sitting = opened(:pursue, 1, gateway)
  sure: List<Text> = [no_odds, "Sure to leave it no escape: o6."]
  expect sitting.told("list").last_items(2) == sure

  // The engine can still come at the gate from a corner.
  expect sitting.told("b n6").last() != no_escape
  expect sitting.told("list").last() == no_odds

  _ = sitting.answer("wait")
  expect sitting.told("list").last_items(2) == sure
  expect sitting.told("b o6").last() == no_escape
}

test "list names the first five sure barriers after the odds, just when there are any" {
  for played in each(samples + walled_samples).positions(:pursuers_turns) {
    var sitting = sitting_at(played)
    after_odds = listing.possibilities(played.known).size + 1
    expect sitting.told("list")[after_odds..] == sure_lines(played.known)
  }
}

test "hint names a sure barrier, however far off the engine is" {
  var sitting = opened(:pursue, 1, gateway)
  expect sitting.told("hint") == ["The computer would type: barrier o6"]
  for line in ["b n6", "wait"] { _ = sitting.answer(line) }
  expect sitting.told("hint") == ["The computer would type: barrier o6"]

  var in_home_town = opened(:pursue, 354, typed: "y i11;y g9;y e7;y c5;b b3;x i1")
  expect in_home_town.told("hint") == ["The computer would type: barrier g1"]
}

test "the computer closes the only gate on turn 1, and wins" {
  seed = each(1..=10)
  watched = opened(:watch, seed, gateway).game
  expect watched.orders[0] == :set_barrier(square("o6")) and watched.stage != :over(:escaped)

  var sitting = opened(:drive, seed, gateway)
  expect sitting.told("5").has("The pursuers set a barrier at o6.")
}

test "the walled towns have the cases that a sure barrier could be missed in" {
  set_time_limit(120s)
  turns = walled_samples
    .flat_map(sample => sample.positions(:pursuers_turns))
    .map(played => (played.known, sure_squares(played.known)))
  expect turns.count(((_, sure)) => not sure.is_empty()) >= 20
  expect turns.any(((_, sure)) => sure.size > 5)

  // One that lands on a possibility, and several that aren't in the same order by row.
  expect turns.any(((known, sure)) => known.possible.any(state => sure.has(state.at)))
  expect turns.any(((_, sure)) => not sure.first_items(5).map(at => at.row).is_sorted())

  // A barrier is ready, but there's no escape left for it to take away.
  expect turns.any(((known, _)) => known.is_barrier_ready and all_are_late(known))
}

// ── Hints ───────────────────────────────────────────────────────────────────────────────────────

test "a hint is what the computer would choose" {
  elsewhere: List<Sample> = [
    Sample(:three_starts, :fair, :computer, seed: 26),
    Sample(:one_start, :computer, :random, seed: 31),
    Sample(:maze, :fair, :computer, seed: 34),
    Sample(:corners, :computer, :random, seed: 39),
  ]

  for played in each(home_samples[..4] + elsewhere).positions(:chase) {
    var rng = random.stream(1, 1 + played.turns.size)
    choice: Command = if played.stage == :ordering {
      :order(pursuer.choose(played.known, edit rng))
    } else {
      :number(command.number_of(driver.choose(played.engine, played.known, edit rng)))
    }

    var sitting = sitting_at(played)
    expect command.parse(sitting.advice()) == choice
  }
}

test "following the hints plays either side to the end" {
  var sitting = opened(each(Role.pursue, Role.drive), each(0..3), each(sample_towns()))
  while sitting.game.stage is not :over(_) {
    before = (sitting.game.turns.size, sitting.game.orders.size)
    advice = sitting.advice()
    _ = sitting.answer(advice)
    expect (sitting.game.turns.size, sitting.game.orders.size) != before
  }
}

// ── Help ────────────────────────────────────────────────────────────────────────────────────────

test "every help page fits in 80 columns" {
  expect opened(each(Role.all), 1).help().all(line => line.char_count() <= 80)
}

test "every help page names log" {
  (role, line) = each(
    (Role.pursue, "wait         do nothing            map, log, help, quit"),
    (Role.drive, "map, log, help, quit"),
    (Role.watch, "5       turn 5             log, help, quit"),
  )
  var sitting = opened(role, 1)
  expect sitting.told("help").has(line)
}

test "a driver's help says that the risk is of being stopped at once" {
  var sitting = opened(:drive, 1)
  expect sitting.told("help").last()
    == "odds that they'd see in a barrier which really would stop you at once."
}

// ── The replay ──────────────────────────────────────────────────────────────────────────────────

test "after the game, Enter steps through the replay and then leaves" {
  var sitting = opened(:pursue, 1, typed: "wait;".repeat(12))
  for number in 1..=sitting.game.turns.size {
    expect sitting.says("map", "Press Enter to see turn {number}.")
    expect sitting.says("", "Replay: turn {number} ")
  }

  expect sitting.says("map", "Press Enter to leave.")
  expect not sitting.is_finished
  expect sitting.says("", "--seed 1") and sitting.is_finished
}

test "the replay goes to any turn that was played" {
  var sitting = opened(:pursue, 1, typed: "wait;".repeat(12))
  expect sitting.says("3", "Replay: turn 3 ")
  expect sitting.says(each("0", "13", "-1"), "numbered from 1 to")
  expect sitting.says("b k5", "The chase is over.")
  expect sitting.says("map", "The fog lifts")
  expect sitting.says("", "Replay: turn 4 ")
}

test "the replay steps through the game that was played, and ends with who won" {
  sample = each(samples)
  played = sample.finished()
  var sitting = sitting_at(played, viewer: viewer_of(sample))
  expect sitting.told("map") == last_screen(played)

  last = played.turns.size
  for number in 1..last { expect sitting.told("") == replay.frame(played, number) }
  expect sitting.told("") == replay.frame(played, last) + last_screen(played).last_items(2)

  // Where a post begins near a start, the first turn may be the last.
  ending: List<Text> = if last == 1 { last_screen(played).last_items(2) } else { [] }
  expect sitting.told("1") == replay.frame(played, 1) + ending
}

test "the replay keeps a step of the route that a barrier was later set on" {
  var sitting = opened(:drive, 203, typed: "8;4;3;5;4")
  expect sitting.game.turns[1].engine.at == square("e4")
  expect sitting.game.orders[2] == :set_barrier(square("e4"))
  expect shown(sitting.told(each("map", "4")), square("e4")).contains("2")
}

test "the replay says that ? fits too only under a map that has one" {
  var sitting = opened(:watch, 22)
  expect sitting.told("8")
    .has("The engine (@) is at k11 →1. The guess (*) is k10, 1 square off. ? fits too.")
  expect sitting.told("9").has("The engine (@) is at m11 →2. The guess (*) is m11, dead on.")
}

// ── The log ─────────────────────────────────────────────────────────────────────────────────────

const driver_log: Str = """
  Turn  Engine  X   Y    Squares that fit  Guess  Off by  Order
  1     c3 →2   494 494  15                c6     3       y i11
  2     d4 ↘1   440 494  14                c6     2       y g9
  3     d5 ↓1   440 440  20                d6     1       barrier e8
  Your move? (its number, list, hint, help)
  """

test "a driver's log has a row for each move, and none for a mistake" {
  var sitting = opened(:drive, 4)
  expect sitting.told("log") == ["The engine hasn't moved yet."]
  _ = sitting.answer("8")
  for line in ["log 3", "logs", "lo"] { expect sitting.told(line) == [not_understood] }
  expect sitting.says("l", "The engine is one of these.")
  expect sitting.told("log").join("\n") == driver_log.lines()[..2].join("\n")

  for line in ["3", "6", "0"] { _ = sitting.answer(line) }
  expect sitting.answer("  LOG ").join("\n") == driver_log
}

const pursuer_log: Str = """
  Turn  Engine  X   Y    Squares that fit  Guess  Off by  Order
  1             494 494  15                c6             y i11
  2             440 440  19                c6             y g9
  3             440 440  17                c6             barrier e7
  4             440 440  16                c6             x i5
  5             440 494  8                 e8
  Your order? (x SQUARE, y SQUARE, b SQUARE, wait, list, hint, help)
  """

const lifted_log: Str = """
  Turn  Engine  X   Y    Squares that fit  Guess  Off by  Order
  1     b3 ↘1   494 494  15                c6     3       y i11
  2     b4 ↓1   440 440  19                c6     2       y g9
  3     b5 ↓1   440 440  17                c6     1       barrier e7
  4     b6 ↓1   440 440  16                c6     1       x i5
  5     d8 ↘2   440 494  8                 e8     1       barrier e8
  """

test "a pursuer's log leaves the engine out until the game is over" {
  var sitting = opened(:pursue, 2, typed: "y i11;y g9;b e7;x i5")
  expect sitting.answer("log").join("\n") == pursuer_log

  _ = sitting.answer("b e8")
  expect sitting.told("log").join("\n") == lifted_log
  for turn in 1..=2 {
    expect sitting.says("", "Replay: turn {turn} ")
    expect sitting.told("log").join("\n") == lifted_log.lines()[..turn + 1].join("\n")
  }
}

test "the log's columns widen only once the escape is in it" {
  var sitting = opened(:drive, 23, atlas.numbered(17), typed: "9;6;1;7;5;8;2;8;2;3")
  expect sitting.told("log")[10..]
    == ["10    s11 ↘1  392 392  32                s8     3       barrier q11"]

  _ = sitting.answer("7")
  expect sitting.told("log")[10..]
    == ["10    s11 ↘1   392 392  32                s8     3       barrier q11", "11    escaped"]
}

test "a watcher's log stops at the turn that was last brought up" {
  var sitting = opened(:watch, 11)
  for (line, rows, last_row) in [
    ("log", 1, "1     c5 ↘2   494 494  15                c6     1       y i11"),
    ("", 2, "2     c6 ↓1   440 440  19                c6     0       y g9"),
    ("10", 10, "10    s6 ↗2   392 392  4                 s11    5       x k3"),
    ("map", 10, "10    s6 ↗2   392 392  4                 s11    5       x k3"),
    ("", 11, "11    escaped"),
    ("3", 3, "3     d7 ↘1   440 494  14                d6     1       barrier e8"),
    ("12", 3, "3     d7 ↘1   440 494  14                d6     1       barrier e8"),
  ] {
    prompt = sitting.answer(line).last() else panic("a reply ends with a prompt")
    expect sitting.answer("Log")[rows..] == [last_row, prompt]
  }
}

// Reads a table as a player would, by cutting each row where the headings begin.
fn read_table(lines: [Text]) -> List<List<Text>> {
  heads = ["Turn", "Engine", "X   Y", "Squares that fit", "Guess", "Off by", "Order"]
  starts = heads.map(head => lines[0].find_bytes(head) else panic("a heading is missing"))
  lines[1..].map(line => {
    chars = line.pad_end(80).char_list()
    List.filled_by(starts.size, column => {
      cell = chars[starts[column]..(starts.get(column + 1) else chars.size)]
      "{cell.map(char => "{char}").join("").trim_end()}"
    })
  })
}

test "at every prompt of a chase, the log says what the replay will, as far as the player may know" {
  seen = each(samples).positions(:whole_game)
  ended = seen[seen.size - 1]
  whole = read_table(replay.summary(ended).last_items(ended.turns.size + 1))
  for played in seen[1..seen.size - 1] {
    var sitting = sitting_at(played)
    var expected = copy whole[..played.turns.size]
    if sitting.role == :pursue {
      for edit row in expected {
        row[1] = ""
        row[5] = ""
      }

      expected[expected.size - 1][6] = ""
    }

    expect read_table(sitting.told("log")) == expected
  }
}

test "in the replay, the log is the summary's table as far as the turn that was brought up" {
  sample = each(samples)
  played = sample.finished()
  last = played.turns.size
  whole = copy replay.summary(played).last_items(last + 1)
  var sitting = sitting_at(played, viewer: viewer_of(sample))
  expect sitting.told("log") == whole

  some_turn = 1 + sample.seed % last
  for turn in [last, some_turn] {
    _ = sitting.answer("{turn}")
    expect read_table(sitting.told("log")) == read_table(whole)[..turn]
  }
}

test "a log at every prompt changes no other reply, to the end of the replay" {
  role = each(Role.all)
  (chosen, seed) = each((playable.home(), 2), (three_starts, 26), (atlas.numbered(44), 44))
  var sitting = opened(role, seed, chosen), undisturbed = opened(role, seed, chosen)
  while not sitting.is_finished {
    expect sitting.answer("log").last_items(1) == undisturbed.prompt()
    line: Text = if sitting.game.stage is :over(_) { "" } else { sitting.advice() }
    expect sitting.answer(line) == undisturbed.answer(line)
  }
}

// ── Secrecy ─────────────────────────────────────────────────────────────────────────────────────

test "a pursuer is told the same about two engines that sound the same" {
  var north = sitting_at(after_driving(0, [:rush]))
  var south = sitting_at(after_driving(10, [:rush]))
  expect north.game.engine != south.game.engine
  line = each("map", "list", "log", "hint", "help", "b c1")
  expect north.answer(line) == south.answer(line)
}

// Returns a game with the same sounds and orders, whose engine has ended up in this state.
fn twin_of(real: Game, end: Engine) -> Game {
  var route: List<Engine> = [end]
  for index, turn in reverse real.turns {
    earlier = if index == 0 {
      pursuit.Pursuit.new(real.known.town)
    } else {
      real.turns[index - 1].known
    }

    barriers = turn.known.barriers
    step = earlier.possible.keys().first_where(state => {
      state.fate(real.known.town, barriers) == :running
        and state.next_states(real.known.town, barriers).has(route[0])
    })

    route.insert(0, step else panic("the list has a state that no route leads to"))
  }

  var twin = Game.new(playable.check(real.known.town), route[0].at.row)
  for index, next in route[1..] {
    twin.drive(maneuver_to(next, from: twin.engine))
    if real.orders.get(index) is some(order) { twin.give_order(order) }
  }

  twin
}

test "a pursuer is told the same about two routes that sound the same, on every turn" {
  set_time_limit(120s)
  var orders_compared = 0
  elsewhere: List<Sample> = [
    Sample(:three_starts, :aimless, :computer, seed: 24),
    Sample(:three_starts, :poor, :random, seed: 25),
    Sample(:one_start, :fair, :computer, seed: 30),
    Sample(:one_start, :computer, :random, seed: 31),
    Sample(:maze, :fair, :computer, seed: 34),
    Sample(:corners, :fair, :computer, seed: 38),
    Sample(:corners, :computer, :random, seed: 39),
    Sample(:numbered(42), :fair, :computer, seed: 42),
  ]

  for sample in each(copy home_samples[..8], elsewhere) {
    for real in sample.positions(:pursuers_turns) {
      other = real.known.possible.keys().filter(state => state != real.engine).last() else continue
      var first = sitting_at(real, sample.seed)
      var second = Session { ..first, game: twin_of(real, other), rng: random.new(sample.seed + 1) }
      too_far = if real.known.posts.x.distance(square("a1")) > 2 { "x a1" } else { "x t1" }
      for line in ["map", "list", "log", "hint", "help", "", "5", too_far, "where?"] {
        expect first.answer(line) == second.answer(line)
      }

      // An order at the engine's own square is the likeliest to give it away.
      advice = first.advice()
      for line in [advice, "x {real.engine.at.name()}", "b {real.engine.at.name()}"] {
        var (one, two) = (copy first, copy second)
        (told_one, told_two) = (one.answer(line), two.answer(line))
        if one.game.stage != :ordering or two.game.stage != :ordering { continue }
        if one.game.turns.last()?.sound != two.game.turns.last()?.sound { continue }
        expect told_one == told_two
        if one.game.orders.size > real.orders.size { orders_compared += 1 }
      }
    }
  }

  expect orders_compared >= 20
}

test "a watched game is played by pursuers who are given only what they know" {
  sample = each(samples)
  var rng = random.new(sample.seed)
  var played = Game.at_random_start(sample.town(), edit rng)
  while played.stage == :driving {
    played.drive(driver.choose(played.engine, played.known, edit rng))
    if played.stage == :ordering { played.give_order(pursuer.choose(played.known, edit rng)) }
  }

  watched = opened(:watch, sample.seed, sample.town()).game
  expect watched.orders == played.orders and watched.engine == played.engine
}

// ── Any line at all ─────────────────────────────────────────────────────────────────────────────

type Typed = number(i8) | order(verb: u8, column: u8, row: u8) | word(u8) | junk(Text)

fn Typed.line(self) -> Text {
  words = ["", "wait", "list", "hint", "map", "log", "help", "5", "8"]
  match self {
    :number(number) => "{number % 14}"
    :order(verb, column, row) => "{["x", "y", "b"][verb % 3]} {Char('a' + column % 21)}{row % 13}"
    :word(index) => "{words[index % 9]}"
    :junk(text) => text
  }
}

test "whatever is typed gets an answer that fits in 80 columns" (
  role: Role,
  seed: Int,
  script: List<Typed>,
  pick: u8,
) {
  set_time_limit(120s)
  var sitting = Session.new(role, seed, samples[pick % samples.size].town(), none)
  var printed = sitting.open()
  for typed in script {
    if sitting.is_finished { break }
    reply = sitting.answer(typed.line())
    expect not reply.is_empty()
    printed += reply
  }

  expect printed.filter(line => line.char_count() > 80) == []
}
