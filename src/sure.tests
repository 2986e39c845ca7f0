import ./testing/games { barrier_games, pursuers_turns }
import ./testing/models { sure_squares }

test "all the sure barriers are found, and not just the five that list names" {
  for played in pursuers_turns(each(0..barrier_games)) {
    expect barriers(played.known) == sure_squares(played.known)
  }
}
