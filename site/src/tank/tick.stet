// What one tick does, and in what order.
part of tank

pub fn Tank.pass_tick(edit self) {
  claim all_live_lawfully(old @colony, @colony)
  claim all_bud_lawfully(old @colony, @colony)
  claim every id in 0..old @bodies.size { loses_what_it_gives(id, old @colony, @colony) }
  claim every id in 0..old @bodies.size {
    gives_warning((old @colony).animals[id], @colony.animals[id])
  }

  // A fright that's sure to work comes a tick nearer to it.
  claim every id in 0..old @bodies.size {
    every ticks in 1..=60 {
      if is_shrinking_in(ticks, old self, id) { is_shrinking_in(ticks - 1, self, id) }
    }
  }

  claim @colony.animals.count(animal => is_living(animal)) <= 16

  // An animal leaves only if it's ready, at high tide, in the keeper's own current, and with
  // another left alive in the tank.
  claim every id in 0..@bodies.size {
    if has_left(id, old @colony, @colony) {
      could_go(self, id, old @tick()) and @colony.animals.count(animal => is_living(animal)) >= 1
    }
  }

  // One that could go only stays if it's the last, and then none that went was younger.
  claim every id in 0..@bodies.size {
    if is_living(@colony.animals[id]) and could_go(self, id, old @tick()) {
      is_last_and_youngest(id, old @colony, @colony)
    }
  }

  // A season lasts 720 ticks, and every second one is hard.
  claim if (old @colony.age / 720) % 2 == 1 { polyps_wait(old @colony, @colony) }

  // A polyp swims off early just if it has been told to, and that lasts just while it's a polyp.
  claim every id in 0..old @bodies.size {
    swims_off_lawfully(
      id,
      old @colony,
      @colony,
      is_told(old self, id),
      (old @colony.age / 720) % 2 == 0,
    )
  }

  claim every id in 0..@bodies.size {
    is_told(self, id) == (is_told(old self, id) and @colony.animals[id].stage == :polyp)
  }

  // The pantry gains a meal every three days, up to five.
  claim @meals == if @colony.age % 180 == 0 { min(old @meals + 1, 5) } else { old @meals }

  (weather, start) = (@weather(), @tick())
  @move_water(weather)
  ids = @living_ids()
  for at, id in ids {
    // Each animal that settles sees the perches that were taken earlier in this tick.
    invariant if are_perched_apart(old @colony, old @bodies) { are_perched_apart(@colony, @bodies) }
    invariant every other in 0..@bodies.size {
      @bodies[other].frightened_until == (old @bodies)[other].frightened_until
        and is_told(self, other) == is_told(old self, other)
    }

    // Having a perch is what gets it a new body as it swims off, and so ends the press.
    invariant every done in ids[..at] {
      done < @bodies.size and if is_told(self, done) { @bodies[done].perch is not none }
    }

    @move_animal(id, weather)
  }

  var conditions = List<Conditions>()
  for id in 0..@bodies.size {
    invariant every done in 0..id { may_befall(@colony.animals[done], weather, conditions[done]) }
    invariant every done in 0..id {
      is_felt(@colony.animals[done], @bodies[done], weather, @tick(), conditions[done])
    }

    invariant every done in 0..id { is_passed_on(self, done, conditions[done]) }

    conditions.push(@expose(id, weather))
  }

  spec before = self
  @age_colony(conditions)
  prove every id in 0..before.bodies.size {
    every ticks in 1..=60 {
      if is_shrinking_in(ticks, before, id) { is_shrinking_in(ticks - 1, self, id) }
    }
  } by {
    animal = before.colony.animals[id]
    if animal.stage == :medusa and is_shrinking_in(60, before, id) {
      prove is_living(animal) and not @colony.animals[id].is_at_sea
      prove is_felt(animal, before.bodies[id], weather, start, conditions[id])
      prove is_explained_by(conditions[id], animal, @colony.animals[id])
      fright.promise_outlasts_a_tick(animal, @colony.animals[id], @seed, before.tick())
    }
  }

  prove every id in 0..before.bodies.size {
    gives_warning(before.colony.animals[id], @colony.animals[id])
  }

  if @tick() % restock_ticks == 0 and @meals < pantry_size { @meals += 1 }
  @let_out_to_sea(start)
}

// A new swimmer, whether it's a bud or the polyp itself, sets off from the top of the stalk.
fn Tank.age_colony(edit self, conditions: [Conditions]) {
  require conditions.size == @bodies.size
  proved require every id in 0..@bodies.size {
    if is_told(self, id) and is_living(@colony.animals[id]) { @bodies[id].perch is not none }
  }

  claim all_live_lawfully(old @colony, @colony)
  claim all_bud_lawfully(old @colony, @colony)
  claim all_stay(old @colony, @colony)
  claim all_accounted_for(old @colony, @colony, conditions)
  claim all_explained_by(conditions, old @colony, @colony)
  claim all_swim_off_lawfully(conditions, old @colony, @colony)
  claim every id in 0..@bodies.size {
    is_told(self, id) == (is_told(old self, id) and @colony.animals[id].stage == :polyp)
  }

  claim if conditions.all(it => not it.is_fit_for_swimmers) { polyps_wait(old @colony, @colony) }
  claim every id in 0..old @bodies.size {
    if @colony.animals[id].stage == :medusa {
      @bodies[id].frightened_until == (old @bodies)[id].frightened_until
    }
  }

  centers = List.filled_by(@bodies.size, id => @center_of(id))
  @colony.pass_tick(conditions)
  @bodies = List.filled_by(@colony.animals.size, id => {
    animal = @colony.animals[id]
    if id >= centers.size {
      Body { position: centers[animal.parent else panic("a bud has a parent")] }
    } else if animal.stage == :ephyra and @bodies[id].perch is not none {
      Body { position: centers[id] }
    } else {
      @bodies[id]
    }
  })
}
