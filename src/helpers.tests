import random
import ./atlas
import ./driver
import ./engine { Engine, Heading, Maneuver, Speed }
import ./game { Game }
import ./plan
import ./playable { Playable }
import ./pursuer
import ./pursuit { Order, Pursuit }
import ./town { Square, Town }

pub const home: Town = plan.home

// Three starts, each at the end of a lane, and two houses in column t.
pub const lanes_plan: Str = """
  ##..................
  ..#.....##....#.....
  ##.X....##....#.....
  #...#...............
  ##..#......###.....#
  ..#................#
  ##.....#............
  #......#.......Y....
  ##..........##......
  ..#.........##...##.
  ##..................
  """

// One start, in reach of a post.
pub const gate_plan: Str = """
  #...................
  #.....##.......##...
  #.....##............
  #....Y.....#.......#
  #..........#.......#
  ...X................
  #.......###....#....
  #..............#....
  #....#..............
  #....#......##......
  #...................
  """

// The way out from a6 takes all twelve moves.
pub const maze_plan: Str = """
  ..........X.........
  ####################
  #.........#.........
  #.........#.........
  #....#....#....#....
  .....#....#....#....
  #....#....#....#....
  #....#....#....#....
  #....#....#....#....
  #....#.........#....
  #.Y..#.........#....
  """

// One post begins on a start, and the other is walled in beside the country.
const corners_plan: Str = """
  X.......#........##Y
  ........#........###
  ...##............###
  #..##.....##........
  #.........##.......#
  ...................#
  ......##...........#
  #.....##......#.....
  #.............#.....
  ...................#
  ..........##.......#
  """

// One lane, too narrow to turn around in.
pub const one_lane_plan: Str = """
  ####################
  ####################
  ####################
  ####################
  ##########X#########
  ....................
  ##########Y#########
  ####################
  ####################
  ####################
  ####################
  """

// Every way out goes through o6.
pub const one_gate_plan: Str = """
  ..............#.....
  ..............#.....
  ..............#.....
  ..............#.....
  .............X#.....
  ....................
  .............Y#.....
  ..............#.....
  ..............#.....
  ..............#.....
  ..............#.....
  """

// The lane runs north in column g, so its last squares are the first that list names.
pub const north_lane_plan: Str = """
  ########............
  #######.############
  ######.#############
  ######Y#############
  ######.#############
  ######.#############
  ######.#############
  ######X#############
  ######.#############
  #####.##############
  .....###############
  """

fn drawn(text: Str) -> Playable {
  playable.check(plan.read(text)) catch _ { panic("the tests' towns are playable") }
}

pub const lanes: Playable = drawn(lanes_plan)
pub const gate: Playable = drawn(gate_plan)
pub const maze: Playable = drawn(maze_plan)

pub const corners: Playable = drawn(corners_plan)
pub const one_lane: Playable = drawn(one_lane_plan)
pub const one_gate: Playable = drawn(one_gate_plan)

pub fn home_game(row: game.Row) -> Game { Game.new(playable.home(), row) }

// Drives these maneuvers in the home town while the pursuers wait. It stops before their last
// order.
pub fn after_driving(row: game.Row, maneuvers: [Maneuver]) -> Game {
  var played = home_game(row)
  for maneuver in maneuvers {
    if played.stage == :ordering { played.give_order(:wait) }
    played.drive(maneuver)
  }

  played
}

pub fn square(name: Str) -> Square { town.parse_square(name) else panic("no such square") }

pub fn engine_at(name: Str, heading: Heading, speed: Speed) -> Engine {
  Engine { at: square(name), heading, speed }
}

// Returns the flag and the mark that a screen shows on a square.
pub fn shown(lines: [Text], at: Square) -> Text {
  row = lines.filter(line => line.contains("│"))[at.row].char_list()
  row[4 + 3 * at.column..][..3].map(char => "{char}").join("")
}

// Expects a map to have the houses of the town's plan, and an exit after each row's last street.
pub fn expect_town(lines: [Text], town: Town) {
  rows = lines.filter(line => line.contains("│"))
  for row, drawing in plan.lines(town) {
    for column, symbol in drawing.bytes {
      expect (shown(lines, Square { column, row }) == "███") == (symbol == '#')
    }

    expect rows[row].ends_with(if drawing.ends_with("#") { "███" } else { " »" })
  }
}

// What a map shows on a street where nothing else is drawn.
pub fn background(known: Pursuit, at: Square) -> Str {
  if known.barriers.has(at) { return "##" }
  if known.refusal(:set_barrier(at)) is none { "+ " } else { "· " }
}

pub fn post_flag(known: Pursuit, at: Square) -> Str {
  if at == known.posts.x { "X" } else if at == known.posts.y { "Y" } else { " " }
}

// Splits a line of a table into its cells, which are two or more spaces apart.
pub fn cells(line: Str) -> List<Text> {
  line.split_text("  ").map(cell => "{cell.trim()}").filter(cell => not cell.is_empty())
}

pub fn random_order(known: Pursuit, edit rng: random.Rng) -> Order {
  loop {
    at = rng.choice(known.town.streets()) else panic("the town has streets")
    order: Order = match rng.below(3) {
      0 => :move_post(:x, at)
      1 => :move_post(:y, at)
      else => :set_barrier(at)
    }

    if known.refusal(order) is none { return order }
  }
}

// Picks any move that doesn't crash, if there is one.
pub fn aimless_move(played: Game, edit rng: random.Rng) -> Maneuver {
  (town, barriers) = (played.known.town, played.known.barriers)
  legal = Maneuver.all.filter(move => played.engine.driven(move, town, barriers) is not none)
  safe = legal.filter(
    move => played.engine.driven(move, town, barriers)?.fate(town, barriers) != :crashed
  )
  rng.choice(safe) else rng.choice(legal) else panic("a running engine has a move")
}

// Tries the routes one by one, and notes each state and count of moves that has led nowhere.
fn finds_way_out(
  state: Engine,
  moves: Int,
  town: Town,
  barriers: [Square],
  edit dead_ends: Set<(Engine, Int)>,
) -> Bool {
  if state.at.is_in_country() { return true }
  if state.at.column + 3 * moves < 20 or dead_ends.has((state, moves)) { return false }
  for next in state.next_states(town, barriers) {
    if finds_way_out(next, moves - 1, town, barriers, edit dead_ends) { return true }
  }

  dead_ends.add((state, moves))
  false
}

// The possibilities that have no way out of town by the twelfth move, found without any Routes.
pub fn late_states(known: Pursuit) -> Set<Engine> {
  var dead_ends = Set<(Engine, Int)>()
  known.possible.filter(state => {
    not finds_way_out(state, 12 - known.turn, known.town, known.barriers, edit dead_ends)
  })
}

fn could_escape(known: Pursuit) -> Bool {
  var dead_ends = Set<(Engine, Int)>()
  known.possible.any(state => {
    finds_way_out(state, 12 - known.turn, known.town, known.barriers, edit dead_ends)
  })
}

// Tries a barrier on every street, by column and then by row, and keeps the sure ones.
pub fn sure_squares(known: Pursuit) -> List<Square> {
  if not could_escape(known) { return [] }
  known.town.streets().sorted_by(at => (at.column, at.row)).filter(at => {
    var after = copy known
    after.carry_out(:set_barrier(at)) catch _ { return false }
    after.keep_fate(:running)
    not could_escape(after)
  })
}

// The screens are tested on the games with seeds below this. Half of them are in the home town.
pub const sample_games = 48
pub const home_games = 24

// The town of a sample game. Each drawn town has four seeds in a row, for every kind of play.
pub fn town_for(seed: Int) -> Playable {
  if seed < home_games { return playable.home() }
  [lanes, gate, maze, corners].get((seed - home_games) / 4) else atlas.numbered(seed)
}

// The home town, each drawn town and a numbered one.
pub fn sample_towns() -> List<Playable> {
  [playable.home(), lanes, gate, maze, corners, atlas.numbered(17)]
}

// A numbered town with a wall across it, of any thickness. Each post begins in a gap in the wall,
// and may share that gap with the other. Sure barriers are common here, and rare in the open.
pub fn walled_town(seed: Int) -> Playable {
  var rng = random.new(seed)
  loop {
    var houses = atlas.numbered(1 + rng.below(atlas.size)).town.houses
    west = rng.between(3, 15)
    east = west + rng.below(5)
    first_gap = rng.below(town.height)
    second_gap = if rng.below(2) == 0 { first_gap } else { rng.below(town.height) }
    for row in 0..town.height {
      for column in west..=east { houses[row][column] = row != first_gap and row != second_gap }
    }

    walled = Town {
      houses,
      post_x: Square { column: west, row: first_gap },
      post_y: Square { column: east, row: second_gap },
    }

    if not walled.has_room_for_posts() { continue }
    return playable.check(walled) catch _ { continue }
  }
}

pub fn positions(seed: Int) -> List<Game> { positions_in(town_for(seed), seed) }

// The pursuers' turns in a sample game, or for a later seed, in a game in a walled town.
pub fn pursuers_turns(seed: Int) -> List<Game> {
  chosen = if seed < sample_games { town_for(seed) } else { walled_town(seed) }
  positions_in(chosen, seed).filter(played => played.stage == :ordering)
}

// Sure barriers are tested on the pursuers' turns with seeds below this.
pub const barrier_games = 80

// Returns every position of one game. The seed says how well each side plays, since only a poor
// driver runs late, and only a good one gets far.
fn positions_in(chosen: Playable, seed: Int) -> List<Game> {
  var rng = random.new(seed)
  var played = Game.at_random_start(chosen, edit rng)
  var seen: List<Game> = [played]
  while played.stage is not :over(_) {
    if played.stage == :ordering {
      is_careful = seed % 2 == 0
      played.give_order(
        if is_careful {
          pursuer.choose(played.known, edit rng)
        } else {
          random_order(played.known, edit rng)
        }
      )
    } else if rng.below(3) < seed % 4 {
      played.drive(driver.choose(played.engine, played.known, edit rng))
    } else {
      played.drive(aimless_move(played, edit rng))
    }

    seen.push(played)
  }

  seen
}
