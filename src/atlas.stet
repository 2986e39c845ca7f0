// Makes up the numbered towns. Players keep these numbers, so any change to what's drawn here, or
// to the order of the draws, takes their towns away.
import random
import ./playable { Playable }
import ./town { Square, Town, height, width }

pub const size = 9999
pub type Number = Int where 1 <= it <= size

// A block's width and height. Each has two houses or more, so that no house stands alone.
const blocks: List<(Int, Int)> = [(2, 1), (1, 2), (3, 1), (1, 3), (2, 2)]

// The posts begin around the middle, where they can meet an engine from any start.
fn draw_post(edit rng: random.Rng) -> Square {
  Square { column: rng.between(6, 14), row: rng.between(1, height - 2) }
}

fn draw_town(edit rng: random.Rng) -> Town {
  var houses = [[false; width]; height], built = 0

  // The last block may go over this by three.
  wanted = rng.between(20, 42)
  while built < wanted {
    (across, down) = blocks[rng.below(blocks.size)]
    (west, north) = (rng.between(0, width - across), rng.between(0, height - down))
    for row in north..north + down {
      for column in west..west + across {
        if not houses[row][column] { built += 1 }
        houses[row][column] = true
      }
    }
  }

  Town { houses, post_x: draw_post(edit rng), post_y: draw_post(edit rng) }
}

// Draws towns until one is playable.
pub fn numbered(number: Number) -> Playable {
  // A game and its hints use a seed's first streams. With one of those, town N would say something
  // about the route in game N.
  var rng = random.stream(number, 1000)
  loop {
    town = draw_town(edit rng)
    if not town.has_room_for_posts() { continue }
    return playable.check(town) catch _ { continue }
  }
}
