// Where an animal is, and how it moves.
import json { Json }
import math { pi }
import ./space { Vector }
import ../life/animal { Animal, larva_ticks, shrinking_ticks }
import ../life/colony { capacity }

const pulse_ticks = 38.0
const polyp_height = 46.0

// One of the places on the floor where a polyp can stand. There's one for every animal.
pub type Perch = Int where 0 <= it < capacity

pub fn perch_position(perch: Perch) -> Vector { Vector(90.0 + 52.0 * F64(perch), space.floor_y) }

pub data Body {
  position: Vector,
  velocity: Vector = Vector {},
  // How far its bell leans to the right, in radians.
  lean: F64 = 0.0,
  // Where it stands or is settling. A swimmer has none.
  perch: Perch? = none,
  // Until this tick, the water churns round it wherever it goes.
  frightened_until: Size = 0,
  // Whether the keeper has told this polyp to swim off. It gets a new body as it does so.
  is_told_to_swim: Bool = false,
}

pub Body is Json

pub fn Body.is_frightened_at(self, tick: Size) -> Bool { tick < @frightened_until }

// How tightly a bell is squeezed at this age, from 0 to 1. It closes quickly and opens slowly.
pub fn pulse(age: F64) -> F64 {
  phase = age.floor_mod(pulse_ticks) / pulse_ticks
  (pi * phase.pow(0.6)).sin().powi(2)
}

// Where it catches food, which for a polyp is the top of its stalk.
pub fn Body.center(self, animal: Animal) -> Vector {
  match animal.stage {
    :polyp => @position - Vector(0.0, polyp_height)
    else => @position
  }
}

pub fn reach(animal: Animal) -> F64 {
  match animal.stage {
    :polyp => 58.0
    :medusa => 38.0
    else => 26.0
  }
}

// How near a swimmer's center can come to the edge of the water.
fn clearance(animal: Animal) -> F64 { reach(animal) - 8.0 }

pub fn Body.touches_surface(self, animal: Animal) -> Bool {
  @position.y <= space.surface_y + clearance(animal)
}

pub fn Body.swim(edit self, animal: Animal, goal: Vector, push: Vector) {
  top_speed = (1.6 + 0.6 * F64(animal.genes.speed))
    * if animal.stage == :medusa { 1.0 } else { 0.8 }
  effort = (goal - @position).with_length(top_speed * (0.25 + pulse(F64(animal.age))))
  @velocity += (effort + push - @velocity) * 0.12
  @lean += ((@velocity.x * 0.36).clamp(-0.9, 0.9) - @lean) * 0.06
  @position = (@position + @velocity).kept_in_water(clearance(animal))
}

// Sinks toward its perch, and gets there as the stage ends.
pub fn Body.settle(edit self, animal: Animal, perch: Perch) {
  ticks_left = match animal.stage {
    :larva => larva_ticks - animal.stage_age
    :shrinking => shrinking_ticks - animal.stage_age
    else => 0
  }

  remaining = perch_position(perch) - @position
  if ticks_left <= 2 {
    @velocity = remaining
  } else {
    @velocity += (remaining * (1.7 / F64(ticks_left)) - @velocity) * 0.2
  }

  @lean *= 0.95
  @position += @velocity
}
