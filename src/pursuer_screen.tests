// These read the screen back as a player would, and compare it with the referee's game.
import ./game { Game }
import ./siren
import ./testing/games { samples }
import ./testing/models { unlikely_states }
import ./testing/reading { background, post_flag, shown }

pub fn screen_at(played: Game) -> List<Text> {
  turn = played.turns.last() else panic("the engine moves first")
  show(turn.sound, played.known)
}

test "the pursuers' screen gives the turn, the true pitches and how many squares fit" {
  for played in each(samples).positions(:pursuers_turns) {
    lines = screen_at(played)
    expect lines[1].starts_with("══ Turn {played.turns.size} of 12 ")

    posts = played.known.posts
    for index, (name, at) in [("X", posts.x), ("Y", posts.y)] {
      hertz = siren.pitch(played.engine, at).hertz
      expect lines[2 + index].starts_with("Post {name} at {at.name()} hears {hertz} Hz")
    }

    fitting =
      played.known.town.streets().count(at => played.known.possible.any(state => state.at == at))
    summary = lines[18]  // It comes straight after the map.
    expect summary.starts_with("{fitting} square")
    expect summary.ends_with("A barrier is ready.")
      == (played.orders.last() is not some(:set_barrier(_)))
  }
}

fn agreed(signs: [Text]) -> Text {
  if Set.of(signs).size == 1 { signs[0] } else { "?" }
}

test "the pursuers' map marks every square that fits, even one that's too late, and no other" {
  for played in each(samples).positions(:pursuers_turns) {
    known = played.known
    lines = screen_at(played)
    unlikely = unlikely_states(known)
    for at in known.town.streets() {
      here = known.possible.keys().filter(state => state.at == at)
      likely = here.filter(state => not unlikely.has(state))
      mark: Text = if here.is_empty() {
        background(known, at)
      } else if likely.is_empty() {
        "~ "
      } else {
        agreed(likely.map(state => "{state.heading.arrow}"))
          + agreed(likely.map(state => "{state.speed}"))
      }

      expect shown(lines, at) == "{post_flag(known, at)}{mark}"
    }
  }
}
