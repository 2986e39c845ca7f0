// The towns that the tests play in, and short ways to name a square or an engine's state.
import random
import ../atlas
import ../engine { Engine, Heading, Speed }
import ../plan
import ../playable { Playable }
import ../town { Square, Town }

pub fn square(name: Str) -> Square { town.parse_square(name) else panic("no such square") }

pub fn engine_at(name: Str, heading: Heading, speed: Speed) -> Engine {
  Engine { at: square(name), heading, speed }
}

pub const home: Town = plan.home

// Three starts, each at the end of a lane, and two houses in column t.
pub const three_starts_plan: Str = """
  ##..................
  ..#.....##....#.....
  ##.X....##....#.....
  #...#...............
  ##..#......###.....#
  ..#................#
  ##.....#............
  #......#.......Y....
  ##..........##......
  ..#.........##...##.
  ##..................
  """

// One start, in reach of a post.
pub const one_start_plan: Str = """
  #...................
  #.....##.......##...
  #.....##............
  #....Y.....#.......#
  #..........#.......#
  ...X................
  #.......###....#....
  #..............#....
  #....#..............
  #....#......##......
  #...................
  """

// The way out from a6 takes all twelve moves.
pub const maze_plan: Str = """
  ..........X.........
  ####################
  #.........#.........
  #.........#.........
  #....#....#....#....
  .....#....#....#....
  #....#....#....#....
  #....#....#....#....
  #....#....#....#....
  #....#.........#....
  #.Y..#.........#....
  """

// One post begins on a start, and the other is walled in beside the country.
const corners_plan: Str = """
  X.......#........##Y
  ........#........###
  ...##............###
  #..##.....##........
  #.........##.......#
  ...................#
  ......##...........#
  #.....##......#.....
  #.............#.....
  ...................#
  ..........##.......#
  """

// One lane, too narrow to turn around in.
pub const corridor_plan: Str = """
  ####################
  ####################
  ####################
  ####################
  ##########X#########
  ....................
  ##########Y#########
  ####################
  ####################
  ####################
  ####################
  """

// Every way out goes through o6.
pub const gateway_plan: Str = """
  ..............#.....
  ..............#.....
  ..............#.....
  ..............#.....
  .............X#.....
  ....................
  .............Y#.....
  ..............#.....
  ..............#.....
  ..............#.....
  ..............#.....
  """

// The lane runs north in column g, so its last squares are the first that list names.
pub const north_lane_plan: Str = """
  ########............
  #######.############
  ######.#############
  ######Y#############
  ######.#############
  ######.#############
  ######.#############
  ######X#############
  ######.#############
  #####.##############
  .....###############
  """

fn drawn(text: Str) -> Playable {
  playable.check(plan.read(text)) catch _ { panic("the tests' towns are playable") }
}

pub const three_starts: Playable = drawn(three_starts_plan)
pub const one_start: Playable = drawn(one_start_plan)
pub const maze: Playable = drawn(maze_plan)

pub const corners: Playable = drawn(corners_plan)
pub const corridor: Playable = drawn(corridor_plan)
pub const gateway: Playable = drawn(gateway_plan)

// The home town, each drawn town and a numbered one.
pub fn sample_towns() -> List<Playable> {
  [playable.home(), three_starts, one_start, maze, corners, atlas.numbered(17)]
}

// A numbered town with a wall across it, of any thickness. Each post begins in a gap in the wall,
// and may share that gap with the other. Sure barriers are common here, and rare in the open.
pub fn walled_town(seed: Int) -> Playable {
  var rng = random.new(seed)
  loop {
    var houses = atlas.numbered(1 + rng.below(atlas.size)).town.houses
    west = rng.between(3, 15)
    east = west + rng.below(5)
    first_gap = rng.below(town.height)
    second_gap = if rng.below(2) == 0 { first_gap } else { rng.below(town.height) }
    for row in 0..town.height {
      for column in west..=east { houses[row][column] = row != first_gap and row != second_gap }
    }

    walled = Town {
      houses,
      post_x: Square { column: west, row: first_gap },
      post_y: Square { column: east, row: second_gap },
    }

    if not walled.has_room_for_posts() { continue }
    return playable.check(walled) catch _ { continue }
  }
}
