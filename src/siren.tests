import ./engine { Heading }
import ./testing/towns { engine_at, home, square }

test "the pitch falls as the engine passes a post" {
  heard = ["c5", "i5", "k5", "m5", "s5"].map(at => pitch(engine_at(at, :east, 2), square("k7")))
  expect heard == [:high, :high, :steady, :low, :low]
}

test "a speed that's right on a boundary counts as the faster note" {
  expect pitch(engine_at("c5", :east, 1), square("k5")) == :high
  expect pitch(engine_at("c5", :east, 3), square("k5")) == :very_high
  expect pitch(engine_at("c5", :east, 3), square("a5")) == :very_low
  expect pitch(engine_at("c5", :east, 3), square("k6")) == :high
}

test "an engine on the post's square sounds steady" {
  expect pitch(engine_at("k5", each(Heading.all), 3), square("k5")) == :steady
}

test "mirrored turns sound alike to a post in line, and not to one at the side" {
  left = engine_at("g4", :northeast, 2)
  right = engine_at("g8", :southeast, 2)
  expect pitch(left, square("p6")) == pitch(right, square("p6"))
  expect pitch(left, square("h1")) != pitch(right, square("h1"))
}

// Measures how the distance changes over an instant, with no dot product.
fn measured_closing_speed(engine: Engine, post: Square) -> F64 {
  instant = 0.000001
  east = F64(post.column - engine.at.column)
  south = F64(post.row - engine.at.row)
  east_then = east - instant * F64(engine.speed * engine.heading.east_step)
  south_then = south - instant * F64(engine.speed * engine.heading.south_step)
  (east.hypot(south) - east_then.hypot(south_then)) / instant
}

test "every pitch matches a measured closing speed" {
  post = square(each("a1", "k6", "t9"))
  for at in home.streets().filter(street => street != post) {
    for heading in Heading.all {
      for speed in 1..=3 {
        moving = Engine { at, heading, speed }
        closing = measured_closing_speed(moving, post)
        tones = [0.9999, 2.9999].count(boundary => closing.abs() > boundary)
        expect Int(pitch(moving, post)) - 2 == if closing > 0.0 { tones } else { -tones }
      }
    }
  }
}
