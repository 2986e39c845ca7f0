import ./testing/towns { engine_at, home, sample_towns, square }

test "a clear run from the start takes seven moves" {
  routes = Routes.new(home, [])
  expect routes.spare_turns(engine.starting_on(4), 12) == 5
  expect routes.spare_turns(engine.starting_on(4), 7) == 0
  expect routes.spare_turns(engine.starting_on(4), 6) is none
}

test "every start leaves time to spare" {
  routes = Routes.new(home, [])
  for row in 0..town.height {
    expect routes.spare_turns(engine.starting_on(row), 12) is some(spare) and spare >= 4
  }
}

fn can_escape(state: Engine, town: Town, barriers: [Square], moves: Int) -> Bool {
  state.at.is_in_country()
    or (moves > 0
      and state.next_states(town, barriers)
        .any(next => can_escape(next, town, barriers, moves - 1)))
}

test "the routes agree with trying every move" {
  town = each(sample_towns()).town
  barriers = [square("p5"), square("r7"), square("t1")]
  routes = Routes.new(town, barriers)
  for state in all_states(town) {
    expect (routes.spare_turns(state, 3) is not none) == can_escape(state, town, barriers, 3)
  }
}

test "the stopping squares are just those where the referee would end the game" {
  town = each(sample_towns()).town
  barriers = [square("k5")]
  for state in all_states(town).filter(state => state.fate(town, barriers) == :running) {
    nearby = town.streets().filter(street => street.distance(state.at) <= 3)
    stopping = nearby.filter(street => state.fate(town, barriers + [street]) != :running)
    expect Set.of(stopping_squares(state, town, barriers)) == Set.of(stopping)
  }
}

test "one barrier can stop several states" {
  states = Set.of([engine_at("h5", :east, 3), engine_at("j5", :east, 1)])
  expect stopping_chances(states, home, [])
    == Map.of_pairs([(square("h5"), 0.5), (square("i5"), 0.5), (square("j5"), 1.0)])
}
