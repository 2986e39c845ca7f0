import ./testing/games { samples, walled_samples }
import ./testing/models { sure_squares }

test "all the sure barriers are found, and not just the five that list names" {
  for played in each(samples + walled_samples).positions(:pursuers_turns) {
    expect barriers(played.known) == sure_squares(played.known)
  }
}
