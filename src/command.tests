import ./plan
import ./testing/towns { square }

test "case and spacing don't matter" {
  expect parse("  X\tK5 ") == :order(:move_post(:x, square("k5")))
  expect parse("b a11") == :order(:set_barrier(square("a11")))
  expect parse(" ") == :blank
}

test "every order reads back as it's spelled" {
  for at in plan.home.streets() {
    for order in [Order.wait, :move_post(:x, at), :move_post(:y, at), :set_barrier(at)] {
      expect parse(spell(order)) == :order(order)
    }
  }
}

test "anything else isn't a command" {
  expect parse(each("x", "x z9", "x k5 k6", "z k5", "wait k5", "b k0", "quit now", "é")) is none
}

test "maneuvers are numbered as on a keypad" {
  expect parse("8") == :number(8)
  expect [8, 4, 5, 6, 2].filter_map(number => numbered(number))
    == [:rush, :left, :straight, :right, :brake]
  expect Maneuver.all.all(maneuver => numbered(number_of(maneuver)) == maneuver)
  expect numbered(each(0, 10, Int.min_value())) is none
}

test "a question is never read as an order, and each has its short form" {
  (lines, meant) = each(
    ("w wait", Command.order(:wait)),
    ("l list", Command.list),
    ("m map", Command.map),
    ("q quit", Command.quit),
    ("? h help", Command.help),
    ("hint", Command.hint),
  )
  for line in lines.words() { expect parse(line) == meant }
}

test "log is typed in full, in any case, and with nothing after it" {
  expect parse(each("log", "Log", "  LOG ")) == :log
  expect parse(each("lo", "logs", "log 3", "log k5", "log log")) is none
}

test "no other letter, and no slip in typing wait, gives an order" {
  for letter in "abcdefghijklmnopqrstuvwxyz".chars {
    expect (parse("{letter}") is some(:order(_))) == (letter == 'w')
    expect (parse("{letter} k5") is not none) == (letter is 'b' | 'x' | 'y')
    expect parse("wait{letter}") is none and parse("{letter}wait") is none
    expect (parse("wai{letter}") is not none) == (letter == 't')
  }
}
