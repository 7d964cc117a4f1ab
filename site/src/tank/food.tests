test "a meal sinks to the floor, and spoils there" {
  var food = Food {}
  food.add_meal(Vector(300.0, 50.0))
  for _ in 0..599 { food.pass_tick(_ => Vector {}) }
  expect food.morsels.map(morsel => morsel.position.y) == List.filled(8, 504.0)
  food.pass_tick(_ => Vector {})
  expect food.morsels.is_empty()
}

test "each shrimp is eaten once, and only from nearby" {
  var food = Food {}, eaten = 0
  food.add_meal(Vector(300.0, 200.0))
  expect food.bite(Vector(400.0, 200.0), 40.0) == 0
  for _ in 0..20 { eaten += food.bite(Vector(300.0, 200.0), 40.0) }
  expect eaten == 6400
}

test "in still water, plankton never comes near the floor" (seed: u8) {
  var food = Food {}, rng = random.new(seed)
  food.add_plankton(edit rng)
  while food.morsels.first() is some(speck) {
    expect speck.position.y < 400.0
    food.pass_tick(_ => Vector {})
  }
}

test "a hard season doesn't spoil a meal" {
  var food = Food {}
  food.add_meal(Vector(300.0, 50.0))
  fresh = copy food
  food.blight()
  expect food == fresh
}
