// All that the pursuers know and own: the town, their posts, their barriers and their list of
// possibilities. The true engine isn't here, so code that's given only a Pursuit can't peek at it.
import ./engine { Engine, Fate }
import ./siren { Pitch }
import ./town { Square, Town }

pub const max_turns = 12     // Then the engine's clockwork has run down.
pub const walking_range = 2  // How far a post moves in one turn.
pub const barrier_range = 2  // How far from a post a barrier can be set.

pub type Post = x | y
pub data Posts { x: Square, y: Square }

pub fn Posts.at(self, post: Post) -> Square {
  match post {
    :x => @x
    :y => @y
  }
}

pub fn Posts.moved(self, post: Post, to: Square) -> Posts {
  match post {
    :x => Posts { x: to, y: @y }
    :y => Posts { x: @x, y: to }
  }
}

pub fn Posts.can_reach(self, square: Square) -> Bool {
  @x.distance(square) <= barrier_range or @y.distance(square) <= barrier_range
}

pub data Sound { x: Pitch, y: Pitch }

pub spec fn Posts.sound_of(self, source: Engine) -> Sound {
  Sound { x: siren.true_pitch(source, @x), y: siren.true_pitch(source, @y) }
}

pub fn Posts.hear(self, source: Engine) -> Sound {
  claim result == @sound_of(source)

  Sound { x: siren.pitch(source, @x), y: siren.pitch(source, @y) }
}

pub type Order = wait | move_post(Post, Square) | set_barrier(Square)

pub table Refusal | message: Str {
  not_a_street    | "That square isn't a street."
  too_far_to_walk | "A post can move at most 2 squares in a turn."
  post_there      | "There's a post there already."
  not_ready       | "You can't set barriers two turns running."
  out_of_reach    | "A barrier has to be within 2 squares of a post."
  barrier_there   | "There's a barrier there already."
}

pub type Pursuit {
  pub readonly town: Town,
  pub readonly turn: Int,  // How many moves the engine has made.
  pub readonly posts: Posts,
  pub readonly barriers: List<Square>,
  pub readonly is_barrier_ready: Bool = true,  // False if their latest order set one.
  pub readonly possible: Set<Engine>,
}

pub fn Pursuit.new(town: Town) -> Pursuit {
  // The list begins with just the streets in column a.
  claim every row in 0..11 {
    if town.is_paved(0, row) { result.possible.has(engine.starting_on(row)) }
  }

  claim every state in result.possible {
    town.is_paved(0, state.at.row) and state == engine.starting_on(state.at.row)
  }

  var possible = Set<Engine>()
  for row in town.start_rows() { possible.add(engine.starting_on(row)) }
  posts = Posts { x: town.post_x, y: town.post_y }
  Pursuit { town, turn: 0, posts, barriers: [], possible }
}

// Whether every possibility is on a street, as it is while the chase is on.
pub spec fn Pursuit.is_on_streets(self) -> Bool {
  every state in @possible { engine.is_on_street(state, @town) }
}

pub fn Pursuit.turns_left(self) -> Int { max_turns - @turn }

// Returns every state that the engine may be in after its next move, whatever that sounds like.
pub fn Pursuit.forecast(self) -> Set<Engine> {
  claim every next: Engine {
    result.has(next)
      == any before in @possible { engine.is_legal_move(before, next, @town, @barriers) }
  }

  var ahead = Set<Engine>()
  for before in @possible { ahead.extend(before.next_states(@town, @barriers)) }
  ahead
}

// The engine has moved. Keeps just the states that would have made this sound.
pub fn Pursuit.listen(edit self, sound: Sound) {
  claim every state: Engine {
    @possible.has(state) == ((old self).forecast().has(state) and @posts.sound_of(state) == sound)
  }

  claim @turn == old @turn + 1 and @posts == old @posts and @barriers == old @barriers
  claim @is_barrier_ready == old @is_barrier_ready and @town == old @town

  ahead = @forecast()
  @possible = ahead.filter(next => @posts.hear(next) == sound)
  prove every state in @possible { ahead.has(state) and @posts.hear(state) == sound }
  @turn += 1
}

// The pursuers always know whether the chase is still on, and if not, how it ended.
pub fn Pursuit.keep_fate(edit self, fate: Fate) {
  claim every state: Engine {
    @possible.has(state)
      == ((old @possible).has(state) and engine.true_fate(state, @town, @barriers) == fate)
  }

  claim identical(self, Pursuit { ..old self, possible: @possible })

  @possible = @possible.filter(state => state.fate(@town, @barriers) == fate)
}

spec fn is_within(a: Square, b: Square, steps: Int) -> Bool {
  -steps <= a.column - b.column <= steps and -steps <= a.row - b.row <= steps
}

// The limits on one order, as the help page gives them.
pub spec fn is_legal_order(known: Pursuit, order: Order) -> Bool {
  (x, y) = (known.posts.x, known.posts.y)
  match order {
    :wait => true
    :move_post(post, to) => known.town.is_paved(to.column, to.row)
      and is_within(to, if post == :x { x } else { y }, 2)
      and to != x
      and to != y
    :set_barrier(at) => known.town.is_paved(at.column, at.row)
      and (is_within(at, x, 2) or is_within(at, y, 2))
      and known.is_barrier_ready
      and not known.barriers.has(at)
  }
}

// Whether the posts and the barriers have changed by this order, and by nothing else.
pub spec fn is_carried_out(before: Pursuit, order: Order, after: Pursuit) -> Bool {
  after.town == before.town
    and after.posts.x == (if order is :move_post(:x, to) { to } else { before.posts.x })
    and after.posts.y == (if order is :move_post(:y, to) { to } else { before.posts.y })
    and if order is :set_barrier(at) {
      after.barriers == before.barriers + [at] and not after.is_barrier_ready
    } else {
      after.barriers == before.barriers and after.is_barrier_ready
    }
}

pub fn Pursuit.refusal(self, order: Order) -> Refusal? {
  claim (result is none) == is_legal_order(self, order)

  match order {
    :wait => none
    :move_post(_, to) | :set_barrier(to) if not to.is_street(@town) => :not_a_street
    :move_post(post, to) if @posts.at(post).distance(to) > walking_range => :too_far_to_walk
    :move_post(_, to) if to == @posts.x or to == @posts.y => :post_there
    :set_barrier(_) if not @is_barrier_ready => :not_ready
    :set_barrier(at) if not @posts.can_reach(at) => :out_of_reach
    :set_barrier(at) if @barriers.has(at) => :barrier_there
    :move_post(_, _) | :set_barrier(_) => none
  }
}

pub fn Pursuit.carry_out(edit self, order: Order) {
  // An order is carried out just if it's legal, as `refusal` claims, and nothing else changes.
  claim fails == ((old self).refusal(order) is not none)
  claim if fails { identical(self, old self) }
  claim identical(@possible, old @possible) and @turn == old @turn
  claim if succeeds { is_carried_out(old self, order, self) }

  if @refusal(order) is some(reason) { fail reason }
  match order {
    :wait => {}
    :move_post(post, to) => @posts = @posts.moved(post, to)
    :set_barrier(at) => @barriers.push(at)
  }

  @is_barrier_ready = order is not :set_barrier(_)
}
