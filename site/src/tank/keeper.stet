// All that the keeper can do to a tank. None of it changes an animal until a tick has passed.
part of tank

// Returns false if the pantry is empty.
pub fn Tank.serve_meal(edit self, place: Vector) -> Bool {
  claim result == (old @meals > 0)
  claim if result { @meals == old @meals - 1 } else { identical(self, old self) }
  claim if result { @food.total() == (old @food).total() + 6400 }

  if @meals == 0 { return false }
  @meals -= 1
  @food.add_meal(place)
  true
}

// Serves a meal to one animal. If it has no mouth yet, the meal waits where it will be a polyp.
// Returns false if the pantry is empty.
pub fn Tank.feed(edit self, id: Size) -> Bool {
  require @colony.animals[id].is_alive()
  claim result == (old @meals > 0)
  claim if result {
    @meals == old @meals - 1 and @food.total() == (old @food).total() + 6400
  } else {
    @meals == 0 and identical(@food, old @food)
  }

  if @colony.animals[id].stage.has_mouth() { return @serve_meal(@center_of(id)) }
  perch = @take_perch(id)
  @serve_meal(body.perch_position(perch))
}

pub fn Tank.stroke(edit self, from: Vector, to: Vector) -> Vector { @water.stroke(from, to) }

// Churns the water round an animal. A current or a neighbor can push a swimmer out of the whirl, so
// its fright goes with it.
pub fn Tank.frighten(edit self, id: Size) {
  claim if would_reverse(@colony.animals[id], @seed, @tick()) { is_shrinking_in(60, self, id) }

  @water.whirl(@center_of(id))
  if @colony.animals[id].stage.is_swimmer() {
    @bodies[id].frightened_until = @tick() + fright_ticks
  }
}

// Has a living polyp swim off at its first chance, and does nothing to any other animal.
pub fn Tank.tell_to_swim(edit self, id: Size) {
  spec animal = old @colony.animals[id]
  claim is_told(self, id)
    == (is_told(old self, id) or (is_living(animal) and animal.stage == :polyp))

  // That's all that changes.
  claim identical(self, Tank { ..old self, bodies: @bodies })
  claim every other in 0..@bodies.size {
    was = (old @bodies)[other]
    identical(
      @bodies[other],
      if other == id { Body { ..was, is_told_to_swim: is_told(self, id) } } else { was },
    )
  }

  if @is_living_polyp(id) { @bodies[id].is_told_to_swim = true }
}
