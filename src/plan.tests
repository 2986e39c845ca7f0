import random
import ./testing/towns { square }

test "the home town has its houses and posts where its plan draws them" {
  expect home.post_x == square("k3") and home.post_y == square("k9")
  expect square("d2").is_house(home) and square("r10").is_house(home)
  expect home.post_x.is_street(home) and home.post_y.is_street(home)
  expect home.streets().size == 220 - 31
  expect lines(home).join("\n") == home_plan
}

test "lines may end in LF or CRLF, even in one plan, and the last needs no ending" {
  (first, middle, last) = (each("\n", "\r\n"), each("\n", "\r\n"), each("\n", "\r\n", ""))
  rows = lines(home)
  expect read(rows[0] + first + rows[1..].join(middle) + last) == home
}

// The home town's plan, with some of its lines replaced.
fn edited(changes: [(Int, Str)]) -> Text {
  var rows = lines(home)
  for (number, line) in changes { rows[number - 1] = line }
  rows.join("\n")
}

fn complaint(text: [u8]) -> Text {
  _ = read(text) catch fault { return fault.message() }
  "none"
}

const bare: Str = "...................."

test "a line of the wrong length is named" {
  number = each(1..=10)
  line: Text = each("", bare[1..], bare + ".", bare + " ", bare + "\r\r", bare.repeat(50))
  expect complaint(edited([(number, line)])) == "line {number} isn't 20 characters long"
}

test "a line with a wrong character is named" {
  number = each(1..=11)
  wrong = each("o", "x", "y", " ", "\t", "\u{0}", "·", "\u{feff}")
  line = each(wrong + bare[1..], bare[1..] + wrong)
  expect complaint(edited([(number, line)]))
    == "line {number} has a character that isn't . # X or Y"
}

test "a byte-order mark, bytes that aren't UTF-8 and a lone CR all make a line wrong" {
  expect read("\u{feff}" + home_plan) fails :wrong_character(1)
  expect read(concat([
    home_plan[..21].bytes,
    [0xff],
    home_plan[22..].bytes,
  ])) fails :wrong_character(2)
  expect read(home_plan.replace("\n", "\r")) fails :wrong_length(1)
  expect read(home_plan + "\r") fails :wrong_length(11)
}

test "the first missing line is named" {
  kept = each(0..11)
  expect complaint(home_plan[..21 * kept]) == "line {kept + 1} is missing: a plan has 11 lines"
}

test "a twelfth line is extra, even if it's blank" {
  expect complaint(home_plan + "\n" + each("\n", "\r\n", " ", bare))
    == "line 12 is extra: a plan has 11 lines"
}

test "the first wrong line comes before any other fault" {
  expect read(edited([(3, bare), (4, "."), (7, "o")]) + "\n\n") fails :wrong_length(4)
  expect read(edited([(2, "o")])[..100]) fails :wrong_character(2)
  expect read(edited([(3, bare)]) + "\n\n") fails :extra_line
}

test "a missing or repeated post is named, and X comes before Y" {
  (third, ninth, words) = each(
    ("..", "Y.", "post X is missing"),
    ("..", "..", "post X is missing"),
    ("Y.", "Y.", "post X is missing"),
    ("XX", "Y.", "post X is there more than once"),
    ("X.", "X.", "post X is there more than once"),
    ("X.", "..", "post Y is missing"),
    ("XY", "Y.", "post Y is there more than once"),
    ("Y.", "X.", "none"),
  )
  expect complaint(edited([(3, third + bare[2..]), (9, bare[2..] + ninth)])) == words
}

test "any town's plan reads back as that town" (houses: [[Bool; width]; height], seed: u32) {
  var rng = random.new(seed)
  posts = rng.sample(Town { ..home, houses: [[false; width]; height] }.streets(), 2)
  var town = Town { houses, post_x: posts[0], post_y: posts[1] }
  for at in posts { town.houses[at.row][at.column] = false }
  expect read(lines(town).join("\n") + "\n") == town
}

test "a damaged plan is refused, or is read as just what it says" (at: u8, byte: u8) {
  var text = copy home_plan.bytes
  text[at % text.size] = byte
  town = read(text) catch _ { return }
  expect lines(town).join("\n").bytes == text
}
