// Finds the town that --town asks for. No other module opens a file.
import cli
import io
import ./atlas
import ./plan
import ./playable { Playable }
import ./town_fault { TownFault }

// A town to play in, and its number or its file's name. The home town has neither.
pub data Chosen { playable: Playable, name: Text? }

fn read_town(path: Path) -> Playable {
  var file = io.reader(path)
  _ = file.fill(plan.telling_bytes)
  playable.check(plan.read(file.buffered()))
}

fn numbered_town(number: atlas.Number) -> Chosen {
  Chosen { playable: atlas.numbered(number), name: "{number}" }
}

pub fn choose(option: cli.Setting?) -> Chosen {
  given = option else return Chosen { playable: playable.home(), name: none }
  name = given.text()
  if name.is_empty() { fail TownFault.no_name }

  // This isn't drawn from the seed, or the town would give the seed away.
  if name == "new" { return numbered_town(1 + Random.below(atlas.size)) }
  if name.bytes.all(byte => byte.is_digit()) {
    number = name.to_int() else fail TownFault.no_such_number
    return numbered_town(atlas.Number.of(number) else fail TownFault.no_such_number)
  }

  drawn = read_town("{given.setting()}") catch io.Error(error) { fail TownFault.unreadable(error) }
  Chosen { playable: drawn, name }
}
