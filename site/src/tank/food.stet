// Plankton drifts high up, where only swimmers reach it. A meal of shrimp sinks to the polyps.
import json { Json }
import random { Rng }
import ./space { Vector }

pub table Dish | nourishment: Int | keeps_ticks: Int | drift: F64 | fall: F64 {
  plankton     | 520              | 330              | 0.35       | 0.05
  shrimp       | 800              | 600              | 0.0        | 1.7
}

pub Dish is Json

const shrimp_per_meal = 8

pub data Morsel { dish: Dish, position: Vector, age: Int = 0 }
pub Morsel is Json

pub data Food { morsels: List<Morsel> = [] }
pub Food is Json

// All the nourishment that's in the water.
pub spec fn Food.total(self) -> Int { @morsels.sum(morsel => morsel.dish.nourishment) }

pub fn Food.add_plankton(edit self, edit rng: Rng) {
  position = Vector(rng.float() * (space.width - 100.0), 60.0 + rng.float() * 320.0)
  @morsels.push(Morsel { dish: :plankton, position })
}

// The shrimp are spread as a sunflower's seeds are, so that none hides another.
pub fn Food.add_meal(edit self, place: Vector) {
  for index in 0..shrimp_per_meal {
    angle = 2.4 * F64(index)
    offset = Vector(angle.cos(), angle.sin()) * (9.0 * F64(index + 1).sqrt())
    @morsels.push(Morsel { dish: :shrimp, position: (place + offset).kept_in_water(4.0) })
  }
}

pub fn Food.pass_tick(edit self, flow_at: fn(Vector) -> Vector) {
  for edit morsel in @morsels {
    step = flow_at(morsel.position) + Vector(morsel.dish.drift, morsel.dish.fall)
    morsel.position = (morsel.position + step).kept_in_water(4.0)
    morsel.age += 1
  }

  @morsels.retain(morsel => morsel.age < morsel.dish.keeps_ticks)
}

// Ages the plankton, so that what's left from a mild season can't feed swimmers through a hard one.
pub fn Food.blight(edit self) {
  for edit morsel in @morsels {
    if morsel.dish == :plankton { morsel.age += 3 }
  }
}

pub fn Food.nearest_to(self, place: Vector) -> Vector? {
  @morsels.min_by(morsel => morsel.position.distance_to(place))?.position
}

// Eats one morsel if there's any within reach, and returns its nourishment.
pub fn Food.bite(edit self, mouth: Vector, reach: F64) -> Int {
  claim @total() + result == (old self).total()

  index = @morsels.find_where(morsel => morsel.position.distance_to(mouth) <= reach) else return 0
  @morsels.remove(index).dish.nourishment
}
