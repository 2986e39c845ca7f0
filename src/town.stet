// A town: its squares, their names, and where the engine can drive.

pub const width = 20
pub const height = 11

// Columns count east and rows count south, both from 0. A square may lie outside the town.
pub data Square { column: Int, row: Int }

pub data Town {
  houses: [[Bool; width]; height],  // By row, and then by column.
  post_x: Square,                   // Where the posts begin.
  post_y: Square,
}

// Which squares are streets, and which the engine may enter, from the houses and the barriers
// alone.
pub spec fn Town.is_paved(self, column: Int, row: Int) -> Bool {
  0 <= column < 20 and 0 <= row < 11 and not @houses[row][column]
}

pub spec fn Town.is_open(self, column: Int, row: Int, barriers: [Square]) -> Bool {
  (@is_paved(column, row) or column >= 20)
    and every barrier in barriers { barrier.column != column or barrier.row != row }
}

pub fn Square.is_in_town(self) -> Bool { 0 <= @column < width and 0 <= @row < height }

pub fn Square.is_house(self, town: Town) -> Bool { @is_in_town() and town.houses[@row][@column] }

pub fn Square.is_street(self, town: Town) -> Bool {
  claim result == town.is_paved(@column, @row)

  @is_in_town() and not @is_house(town)
}

// The town is walled on three sides, and the open country lies to the east.
pub fn Square.is_in_country(self) -> Bool { @column >= width }

pub fn Square.is_drivable(self, town: Town, barriers: [Square]) -> Bool {
  claim result == town.is_open(@column, @row, barriers)

  (@is_street(town) or @is_in_country()) and not barriers.has(self)
}

// Counts the steps to another square as the crow flies, where a diagonal step counts as one.
pub fn Square.distance(self, other: Square) -> Int {
  max((@column - other.column).abs(), (@row - other.row).abs())
}

pub fn Town.streets(self) -> List<Square> {
  claim every square: Square { result.has(square) == @is_paved(square.column, square.row) }

  var found = List<Square>()
  for row in 0..height {
    invariant every square: Square {
      if square.is_in_town() and square.row < row { found.has(square) }
    }

    for column in 0..width {
      invariant every square: Square {
        if square.is_in_town()
            and (square.row < row or (square.row == row and square.column < column)) {
          found.has(square)
        }
      }

      found.push(Square { column, row })
    }
  }

  found.filter(square => square.is_street(self))
}

pub fn Town.has_room_for_posts(self) -> Bool {
  claim result
    == (@post_x != @post_y
      and @is_paved(@post_x.column, @post_x.row)
      and @is_paved(@post_y.column, @post_y.row))

  @post_x != @post_y and @post_x.is_street(self) and @post_y.is_street(self)
}

// The rows where the engine may start, north first: those with a street in column a.
pub fn Town.start_rows(self) -> List<Int> {
  claim every row: Int { result.has(row) == @is_paved(0, row) }

  List.filled_by(height, row => row).filter(row => Square { column: 0, row }.is_street(self))
}

pub fn column_letter(column: Int) -> Text {
  require 0 <= column < width

  "{Char(u8('a' + column))}"
}

// Returns a name such as "k3", as on a street map.
pub fn Square.name(self) -> Text {
  require @is_in_town()

  "{column_letter(@column)}{@row + 1}"
}

// Reads a name such as "k3". Returns none unless it names a square of the town.
pub fn parse_square(name: Str) -> Square? {
  claim if result is some(square) { square.is_in_town() }

  letter = try name.bytes.first()
  number = try name.bytes[1..].parse_digits(10)
  if number > height { return none }
  square = Square { column: Int(letter) - 'a', row: Int(number) - 1 }
  if square.is_in_town() { square } else { none }
}
