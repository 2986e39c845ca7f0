import ./engine
import ./pursuit
import ./siren
import ./town

test "the help gives the numbers that the referee goes by" {
  help = each(pursuer_help(), driver_help(), replay_help()).join(" ")
  expect help.contains(
    "past column {town.column_letter(town.width - 1)} within {pursuit.max_turns} moves"
  )
  expect help.contains("speed (1 to {engine.top_speed} squares) by 1")
  expect help.contains("move a post up to {pursuit.walking_range} squares")
  expect help.contains("barrier within {pursuit.barrier_range} squares of a post")
  expect help.contains(
    "{siren.Pitch.steady.hertz} Hz as it passes, {siren.Pitch.high.hertz} if it's nearing"
  )
  expect help.contains("{siren.Pitch.very_high.hertz} by 3 or more")
  expect help.contains("Leaving, that's {siren.Pitch.low.hertz} and {siren.Pitch.very_low.hertz}.")
}
