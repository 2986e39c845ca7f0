import ./engine { Engine, Heading, Speed }
import ./town { Square }

pub fn square(name: Str) -> Square { town.parse_square(name) else panic("no such square") }

pub fn engine_at(name: Str, heading: Heading, speed: Speed) -> Engine {
  Engine { at: square(name), heading, speed }
}
