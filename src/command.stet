// Reads the lines that a player types.
import ./engine { Maneuver }
import ./pursuit { Order }
import ./town

pub type Command = order(Order) | number(Int) | list | hint | map | log | help | quit | blank

fn parse_order(verb: Str, place: Str) -> Order? {
  square = try town.parse_square(place)
  match verb {
    "x" => :move_post(:x, square)
    "y" => :move_post(:y, square)
    "b" | "barrier" => :set_barrier(square)
    else => none
  }
}

pub fn parse(line: Str) -> Command? {
  lower = line.lower_ascii()
  match lower.words().list() {
    [] => :blank
    ["w" | "wait"] => :order(:wait)
    ["l" | "list"] => :list
    ["hint"] => :hint
    ["m" | "map"] => :map
    ["log"] => :log
    ["?" | "h" | "help"] => :help
    ["q" | "quit"] => :quit
    [digits] => :number(try digits.to_int())
    [verb, place] => :order(try parse_order(verb, place))
    else => none
  }
}

// A maneuver keeps its number from turn to turn. They're laid out as on a numeric keypad.
pub fn number_of(maneuver: Maneuver) -> Int { Int(maneuver) + 1 }

pub fn numbered(number: Int) -> Maneuver? {
  if 1 <= number <= Maneuver.all.size { Maneuver.all[number - 1] } else { none }
}

// Spells an order the way that a player would type it.
pub fn spell(order: Order) -> Text {
  match order {
    :wait => "wait"
    :move_post(post, to) => "{post.name} {to.name()}"
    :set_barrier(at) => "barrier {at.name()}"
  }
}
