// Every reason that a town can be refused, and the words for each.
import io
import ./atlas
import ./chart
import ./pursuit { Post }
import ./town { Square, height, width }

pub type TownFault =
  // The value of --town leads to no plan.
  | no_name
  | no_such_number
  | unreadable(io.Error)
  // The plan is wrong. Its lines are numbered from 1.
  | missing_line(Int)
  | wrong_character(Int)
  | wrong_length(Int)
  | extra_line
  | missing_post(Post)
  | repeated_post(Post)
  // The town that it draws can't be played in.
  | no_start
  | no_escape(Square)

pub fn TownFault.message(self) -> Text {
  match self {
    :no_name => "--town needs a number, new or a file's name"
    :no_such_number => "the towns are numbered from 1 to {atlas.size}"
    :unreadable(error) => error.unquoted()
    :missing_line(number) => "line {number} is missing: a plan has {height} lines"
    :wrong_character(number) => "line {number} has a character that isn't . # X or Y"
    :wrong_length(number) => "line {number} isn't {width} characters long"
    :extra_line => "line {height + 1} is extra: a plan has {height} lines"
    :missing_post(post) => "post {chart.post_name(post)} is missing"
    :repeated_post(post) => "post {chart.post_name(post)} is there more than once"
    :no_start => "there's no start: column a has only houses"
    :no_escape(start) =>
      "the engine couldn't escape from {start.name()} within {pursuit.max_turns} moves"
  }
}
