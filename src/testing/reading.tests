// Reads screens as a player would, and says what a map should have where nothing else is drawn.
import ../plan
import ../pursuit { Pursuit }
import ../town { Square, Town }

// Returns the flag and the mark that a screen shows on a square.
pub fn shown(lines: [Text], at: Square) -> Text {
  row = lines.filter(line => line.contains("│"))[at.row].char_list()
  row[4 + 3 * at.column..][..3].map(char => "{char}").join("")
}

// Splits a line of a table into its cells, which are two or more spaces apart.
pub fn cells(line: Str) -> List<Text> {
  line.split_text("  ").map(cell => "{cell.trim()}").filter(cell => not cell.is_empty())
}

// Expects a map to have the houses of the town's plan, and an exit after each row's last street.
pub fn expect_town(lines: [Text], town: Town) {
  rows = lines.filter(line => line.contains("│"))
  for row, drawing in plan.lines(town) {
    for column, symbol in drawing.bytes {
      expect (shown(lines, Square { column, row }) == "███") == (symbol == '#')
    }

    expect rows[row].ends_with(if drawing.ends_with("#") { "███" } else { " »" })
  }
}

// What a map shows on a street where nothing else is drawn.
pub fn background(known: Pursuit, at: Square) -> Str {
  if known.barriers.has(at) { return "##" }
  if known.refusal(:set_barrier(at)) is none { "+ " } else { "· " }
}

pub fn post_flag(known: Pursuit, at: Square) -> Str {
  if at == known.posts.x { "X" } else if at == known.posts.y { "Y" } else { " " }
}

pub fn percent(part: Int, whole: Int) -> Text {
  "{(100.0 * (F64(part) / F64(whole))).to_fixed(0)}%"
}
