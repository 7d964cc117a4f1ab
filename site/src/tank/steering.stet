// How the water, the food and the animals move, and which perch an animal settles on.
part of tank

// A storm sloshes the whole tank from side to side.
fn Tank.swell(self, weather: Weather) -> Vector {
  if weather == :storm { Vector(2.6 * (F64(@tick()) / 19.0).sin(), 0.0) } else { Vector {} }
}

fn Tank.move_water(edit self, weather: Weather) {
  // The weather draws on the seed's own streams, one for each season. Flipping the seed's bits
  // gives the plankton other streams, so that it doesn't repeat those numbers.
  var rng = random.stream(~@seed, @tick())
  if rng.below(ticks_per_day) < weather.plankton { @food.add_plankton(edit rng) }
  if weather.is_hard() { @food.blight() }
  swell = @swell(weather)
  @water.pass_tick()
  @food.pass_tick(place => @water.flow_at(place) + swell)
}

fn Tank.move_animals(edit self, weather: Weather) {
  claim keeps_presses(old self, self)

  // Having a perch is what gets a polyp a new body as it swims off, and so ends the press.
  claim every id in 0..@bodies.size {
    if is_told(self, id) and is_living(@colony.animals[id]) { @bodies[id].perch is not none }
  }

  ids = @living_ids()
  for at, id in ids {
    // Each animal that settles sees the perches that were taken earlier in this tick.
    invariant if are_perched_apart(old @colony, old @bodies) { are_perched_apart(@colony, @bodies) }
    invariant every done in ids[..at] {
      done < @bodies.size and if is_told(self, done) { @bodies[done].perch is not none }
    }

    @move_animal(id, weather)
  }
}

fn Tank.move_animal(edit self, id: Size, weather: Weather) {
  animal = @colony.animals[id]
  place = @bodies[id].position
  if animal.stage.is_swimmer() {
    push = @water.flow_at(place) * 0.7 + @swell(weather) + @jostle(id)
    @bodies[id].swim(animal, @goal_of(id), push)
  } else {
    perch = @take_perch(id)
    @bodies[id].settle(animal, perch)
  }
}

// A hungry swimmer makes for the nearest food, and any other wanders on a path of its own. In
// churning water it's too dazed to do either.
fn Tank.goal_of(self, id: Size) -> Vector {
  place = @bodies[id].position
  if @water.churn_at(place) > 0.0 { return place }
  is_hungry = @colony.animals[id].reserves < sated_from
  if is_hungry and @food.nearest_to(place) is some(morsel) { return morsel }
  phase = F64(@tick()) / 170.0 + 2.4 * F64(id)
  Vector(480.0 + 380.0 * phase.sin(), 220.0 + 120.0 * (1.7 * phase).cos())
}

// Swimmers nudge each other apart.
fn Tank.jostle(self, id: Size) -> Vector {
  var push = Vector {}
  for other, animal in @colony.animals {
    if not (animal.is_alive() and animal.stage.is_swimmer()) { continue }
    away = @bodies[id].position - @bodies[other].position
    push += away.with_length(max(0.0, 80.0 - away.length()) / 16.0)
  }

  push
}

// An animal keeps the perch that it has, or else takes the nearest that's free.
fn Tank.take_perch(edit self, id: Size) -> Perch {
  perch = @bodies[id].perch else @free_perch_near(@bodies[id].position)
  @bodies[id].perch = perch
  perch
}

fn Tank.free_perch_near(self, place: Vector) -> Perch {
  claim every id in 0..@bodies.size {
    if @colony.animals[id].is_alive() { @bodies[id].perch != some(result) }
  }

  taken = @living_ids().filter_map(id => @bodies[id].perch)
  free = List.filled_by(capacity, perch => perch).filter(perch => not taken.has(perch))
  free.min_by(perch => body.perch_position(perch).distance_to(place))
    else panic("there's a perch for every living animal")
}
