// A plan is a town as text: a line for each row, north first, and a character for each square.
import ./pursuit { Post }
import ./town { Square, Town, height, width }
import ./town_fault { TownFault }

// The town that's played in unless another is chosen.
const home_plan: Str = """
  ....................
  ...##.......##......
  ...##...#.X.##...#..
  ........#........#..
  ....................
  ....##....###...##..
  ....................
  ........#...........
  ...##...#.Y.##...#..
  ...##.......##...#..
  ....................
  """

pub const home: Town = read(home_plan) catch _ { panic("the home town's plan is sound") }

// A longer text has its first wrong line within this many bytes, so the rest needn't be read.
pub const telling_bytes = height * (width + 2) + 1

// Unlike Str.lines, this takes any bytes, and doesn't overlook a byte-order mark.
fn lines_of(text: [u8]) -> List<[u8]> {
  var lines = List<[u8]>(), rest = text
  while not rest.is_empty() {
    (line, after) = rest.cut('\n')
    rest = after else return lines + [line]
    lines.push(line.strip_suffix("\r") else line)
  }

  lines
}

spec fn is_sound_line(line: [u8]) -> Bool {
  line.size == 20 and every byte in line { byte is '.' | '#' | 'X' | 'Y' }
}

fn check_lines(lines: [[u8]]) {
  claim succeeds == (lines.size == 11 and every line in lines { is_sound_line(line) })

  for row in 0..height {
    line = lines.get(row) else fail TownFault.missing_line(row + 1)
    if line.first_items(width).any(byte => byte is not '.' | '#' | 'X' | 'Y') {
      fail TownFault.wrong_character(row + 1)
    }

    if line.size != width { fail TownFault.wrong_length(row + 1) }
  }

  if lines.size > height { fail TownFault.extra_line }
}

fn find_post(lines: [[u8]], post: Post, letter: u8) -> Square {
  claim if succeeds { lines.get(result.row)?.get(result.column) == letter }

  var found = List<Square>()
  for row, line in lines {
    for column, byte in line {
      if byte == letter { found.push(Square { column, row }) }
    }
  }

  match found {
    [] => fail TownFault.missing_post(post)
    [only] => only
    else => fail TownFault.repeated_post(post)
  }
}

spec fn has_only_drawn_houses(houses: [[Bool; width]; height], lines: [[u8]]) -> Bool {
  every row in 0..height {
    every column in 0..width {
      if houses[row][column] { lines.get(row)?.get(column) == '#' }
    }
  }
}

// Fails with the first wrong line, or else with what's wrong with post X, or else with post Y.
pub fn read(text: [u8]) -> Town {
  claim if succeeds { result.has_room_for_posts() }

  lines = lines_of(text)
  check_lines(lines)
  var houses = [[false; width]; height]
  for row in 0..height {
    invariant has_only_drawn_houses(houses, lines)

    for column in 0..width { houses[row][column] = lines[row][column] == '#' }
  }

  Town { houses, post_x: find_post(lines, :x, 'X'), post_y: find_post(lines, :y, 'Y') }
}

fn symbol(town: Town, square: Square) -> Text {
  if square == town.post_x { return "X" }
  if square == town.post_y { return "Y" }
  if square.is_house(town) { "#" } else { "." }
}

pub fn lines(town: Town) -> List<Text> {
  List.filled_by(height, row => {
    List.filled_by(width, column => symbol(town, Square { column, row })).join("")
  })
}
