// The lines and the phrases that several screens share.
import ./chart
import ./engine { Engine }
import ./pursuit { Order, Post, Pursuit, Sound }
import ./siren { Pitch }

pub fn banner(title: Str) -> List<Text> { ["", "══ {title} {"═".repeat(60 - title.char_count())}"] }

// An engine's square, heading and speed, as in "c5 →2".
pub fn place(state: Engine) -> Text { "{state.at.name()} {chart.velocity(state)}" }

// What the two posts heard, as in "494 440". It fits under a table's "X   Y".
pub fn pitches(sound: Sound) -> Text { "{sound.x.hertz} {sound.y.hertz}" }

fn hearing(post: Post, pitch: Pitch, known: Pursuit) -> Text {
  "Post {chart.post_name(post)} at {known.posts.at(post).name()} hears {pitch.hertz} Hz, "
    + "{pitch.title}: {pitch.meaning}."
}

pub fn sound_lines(sound: Sound, known: Pursuit) -> List<Text> {
  claim result.size == 2
  claim result[0].starts_with("Post X at {known.posts.x.name()} hears {sound.x.hertz} Hz")
  claim result[1].starts_with("Post Y at {known.posts.y.name()} hears {sound.y.hertz} Hz")

  [hearing(:x, sound.x, known), hearing(:y, sound.y, known)]
}

pub fn readiness(known: Pursuit) -> Str {
  if known.is_barrier_ready { "A barrier is ready." } else { "No barrier this turn." }
}

pub fn order_line(order: Order) -> Text {
  match order {
    :wait => "The pursuers wait."
    :move_post(post, to) => "The pursuers move post {chart.post_name(post)} to {to.name()}."
    :set_barrier(at) => "The pursuers set a barrier at {at.name()}."
  }
}
