// The computer as pursuer. It's given only a Pursuit, and never the true engine.
import random
import ./engine { Engine }
import ./outlook { Outlook }
import ./pursuit { Order, Post, Posts, Pursuit, Sound }
import ./sure
import ./tactics
import ./town { Square }

// Returns the likely square that's nearest to all the likely states, on average.
pub fn best_guess(known: Pursuit) -> Square {
  likely = Outlook.new(known).likely.keys()
  central = likely.min_by(guess => likely.sum(other => guess.at.distance(other.at)))
    else panic("the true state is always on the list")
  central.at
}

// Posts are well placed if the engine's next moves sound different, and end within their reach.
fn placement_value(posts: Posts, ahead: Set<Engine>) -> F64 {
  var by_sound = Map<Sound, Int>()
  for state in ahead { by_sound.increment(posts.hear(state)) }
  confusion = F64(by_sound.values().sum(alike => alike * alike)) / F64(ahead.size * ahead.size)
  in_reach = F64(ahead.count(state => posts.can_reach(state.at))) / F64(ahead.size)

  // This keeps the posts moving toward an engine that neither can reach yet.
  gaps = ahead.map(state => posts.x.distance(state.at) + posts.y.distance(state.at))
  0.6 * in_reach - confusion - 0.01 * F64(gaps.sum()) / F64(ahead.size)
}

fn best_placement(known: Pursuit, now: Outlook, edit rng: random.Rng) -> Order {
  ahead = now.likely_after_move(known.forecast())
  var best = Order.wait, best_value = placement_value(known.posts, ahead)
  for post in Post.all {
    for to in known.town.streets() {
      if known.refusal(:move_post(post, to)) is not none { continue }
      value = placement_value(known.posts.moved(post, to), ahead) + 0.02 * rng.float()
      if value > best_value {
        best = :move_post(post, to)
        best_value = value
      }
    }
  }

  best
}

// Sets the best barrier that has any chance, since holding out for better odds wins fewer games.
// The noise keeps a driver from winning every game by one route.
fn order_by_odds(known: Pursuit, edit rng: random.Rng) -> Order {
  now = Outlook.new(known)
  barriers = tactics.stopping_chances(now.likely, known.town, known.barriers)
    .map((square, chance) => (Order.set_barrier(square), chance + 0.02 * rng.float()))
    .filter(((order, _)) => known.refusal(order) is none)

  if barriers.max_by(((_, chance)) => chance) is some((order, _)) { return order }
  best_placement(known, now, edit rng)
}

// Goes by the odds, unless that would pass up a sure barrier.
pub fn choose(known: Pursuit, edit rng: random.Rng) -> Order {
  claim if known.is_on_streets() { not sure.is_passed_up(result, known) }

  usual = order_by_odds(known, edit rng)
  winning = sure.barriers(known)
  if usual is :set_barrier(at) and winning.has(at) { return usual }
  if winning.first() is some(at) { :set_barrier(at) } else { usual }
}
