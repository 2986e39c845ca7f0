import ./testing/towns { home, square }

test "each note is printed with its frequency and its meaning" {
  (pitch, words) = each(
    (Pitch.very_low, "349 Hz, very low: leaving fast."),
    (Pitch.low, "392 Hz, low: leaving."),
    (Pitch.steady, "440 Hz, steady: barely nearing or leaving."),
    (Pitch.high, "494 Hz, high: approaching."),
    (Pitch.very_high, "554 Hz, very high: approaching fast."),
  )
  expect sound_lines(Sound { x: pitch, y: pitch }, Pursuit.new(home))
    == ["Post X at k3 hears {words}", "Post Y at k9 hears {words}"]
}

test order_line {
  :wait                        => "The pursuers wait."
  :move_post(:x, square("j4")) => "The pursuers move post X to j4."
  :move_post(:y, square("l7")) => "The pursuers move post Y to l7."
  :set_barrier(square("k5"))   => "The pursuers set a barrier at k5."
}
