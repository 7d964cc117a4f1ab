// Which medusae ride a high tide out to sea.
part of tank

// Whether it could ride a high tide out to sea.
pub fn Tank.is_ready(self, id: Size) -> Bool {
  claim result == (is_living(@colony.animals[id]) and is_seaworthy(self, id))

  @colony.animals[id].is_fit_for_sea() and not @bodies[id].is_frightened_at(@tick())
}

fn Tank.is_lifted(self, id: Size) -> Bool {
  @bodies[id].touches_surface(@colony.animals[id]) and @water.lifts_at(@bodies[id].position)
}

// Ends the tick that began at `start`.
fn Tank.let_out_to_sea(edit self, start: Size) {
  claim has_only_let_out(old self, self)
  claim every id in 0..@bodies.size {
    if has_left(id, old @colony, @colony) { could_go(self, id, start) }
  }

  claim every id in 0..@bodies.size {
    if is_living(@colony.animals[id]) and could_go(self, id, start) {
      is_last_and_youngest(id, old @colony, @colony)
    }
  }

  if not tide.is_high(start) { return }
  while @colony.living() > 1 {
    invariant has_only_let_out(old self, self)

    id = @oldest_to_go() else return
    prove every other in 0..@bodies.size {
      if is_living(@colony.animals[other]) and is_at_the_gate(old self, other) {
        is_at_the_gate(self, other)
          and (old @colony).animals[id].age >= (old @colony).animals[other].age
      }
    }

    @colony.send_to_sea(id)
  }
}

fn Tank.oldest_to_go(self) -> Size? {
  claim if result is some(id) { id < @bodies.size and is_at_the_gate(self, id) }
  claim every other in 0..@bodies.size {
    if is_at_the_gate(self, other) {
      result is some(id) and @colony.animals[id].age >= @colony.animals[other].age
    }
  }

  @living_ids()
    .filter(id => @is_ready(id) and @is_lifted(id))
    .min_by(id => -@colony.animals[id].age)
}
