// Draws the town as lines of text. A square is three characters: a flag, such as a post's letter,
// and then a mark of up to two.
import ./engine { Engine }
import ./pursuit { Post, Pursuit }
import ./town { Square, Town }

pub type Chart {
  town: Town,
  flags: Map<Square, Text> = Map(),
  pub readonly marks: Map<Square, Text> = Map(),
}

pub fn Chart.new(town: Town) -> Chart { Chart { town } }

// Starts with the posts and the barriers. Their reach is the streets where an order could put one.
pub fn Chart.of(known: Pursuit, shows_reach: Bool = true) -> Chart {
  var chart = Chart.new(known.town)
  if shows_reach and known.is_barrier_ready {
    for street in known.town.streets() {
      if known.posts.can_reach(street) { chart.mark(street, "+") }
    }
  }

  for barrier in known.barriers { chart.mark(barrier, "##") }
  for post in Post.all { chart.flag(known.posts.at(post), post_name(post)) }
  chart
}

// A later mark covers an earlier one. Squares outside the town aren't drawn.
pub fn Chart.mark(edit self, square: Square, mark: Str) { @marks[square] = mark }

pub fn Chart.flag(edit self, square: Square, flag: Str) { @flags[square] = flag }

// Whether this mark is left uncovered on any street.
pub fn Chart.shows(self, mark: Str) -> Bool {
  @marks.any((square, shown) => shown == mark and square.is_street(@town))
}

fn Chart.cell(self, square: Square) -> Text {
  if square.is_house(@town) { return "███" }
  mark = @marks.get(square) else "·"
  cell = "{@flags.get(square) else " "}{mark.pad_end(2)}"
  if cell.char_count() != 3 { panic("a flag is one character, and a mark at most two") }
  cell
}

pub fn Chart.lines(self) -> List<Text> {
  letters = List.filled_by(town.width, column => town.column_letter(column))
  wall = "─".repeat(3 * town.width)
  var lines: List<Text> = ["     {letters.join("  ")}", "   ┌{wall}"]
  for row in 0..town.height {
    cells = List.filled_by(town.width, column => @cell(Square { column, row }))
    exit = if Square { column: town.width - 1, row }.is_house(@town) { "" } else { " »" }
    lines.push("{"{row + 1}".pad_start(2)} │{cells.join("")}{exit}")
  }

  lines + ["   └{wall}"]
}

pub fn post_name(post: Post) -> Text { post.name.upper_ascii() }

// Whether a mark is true of a state, where a ? stands for any heading or any speed.
pub spec fn is_mark_for(mark: Str, state: Engine) -> Bool {
  mark == "{state.heading.arrow}{state.speed}"
    or mark == "{state.heading.arrow}?"
    or mark == "?{state.speed}"
    or mark == "??"
}

// Shows a heading and a speed, as in "→2".
pub fn velocity(state: Engine) -> Text { "{state.heading.arrow}{state.speed}" }

// The same for several states on one square, with a ? for whatever they disagree on.
pub fn shared_velocity(states: [Engine]) -> Text {
  require states.size > 0
  claim every state in states { is_mark_for(result, state) }

  first = states[0]
  arrow = if states.all(state => state.heading == first.heading) {
    first.heading.arrow
  } else {
    "?"
  }

  speed = if states.all(state => state.speed == first.speed) { "{first.speed}" } else { "?" }
  "{arrow}{speed}"
}

// Lines up rows of cells. A row may be shorter than the others.
pub fn columns(rows: [List<Text>]) -> List<Text> {
  rows.map(row => {
    var line = ""
    for index, cell in row {
      widths = rows.filter_map(other => other.get(index)?.char_count())
      line.add(cell.pad_end(2 + (widths.max() else panic("this row has that column"))))
    }

    "{line.trim_end()}"
  })
}
