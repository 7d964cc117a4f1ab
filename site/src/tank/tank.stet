// The whole simulation: a colony, the water that it lives in, and the keeper's pantry.
import json { Json }
import random
import ./body { Body, Perch }
import ./food { Food }
import ./fright { fright_ticks, ticks_to_take_hold, would_reverse }
import ./hardship { Surroundings }
import ./outline
import ./sea { Weather }
import ./space { Vector }
import ./tide
import ./water { Water }
import ../life/animal { Animal, Conditions, has_only_left }
import ../life/colony { Colony, capacity }
import ../life/genes { Genes }
import ../life/laws {
  all_accounted_for, all_bud_lawfully, all_explained_by, all_live_lawfully, all_stay,
  all_swim_off_lawfully, swims_off_lawfully, given_by, gives_warning, is_accounted_for,
  is_explained_by, is_living, polyps_wait, returns_of,
}
import ../life/units { Level, ticks_per_day }

// Only this module can change a Tank, so its claims hold for the whole page. Read tick.stet first.
part tick, steering, feeding, leaving, keeper, tapping, laws, promise

pub const pantry_size = 5
pub const restock_ticks = 3 * ticks_per_day

pub type Tank {
  pub readonly seed: Int,
  pub readonly colony: Colony,
  // These are in the same order as the colony's animals.
  pub readonly bodies: List<Body>,
  pub readonly food: Food = Food {},
  pub readonly water: Water = Water {},
  pub readonly meals: Int where 0 <= it <= pantry_size = 3,
}
  claim @bodies.size == @colony.animals.size
  // Animals never come to share a perch.
  claim every method {
    if are_perched_apart(old @colony, old @bodies) { are_perched_apart(@colony, @bodies) }
  }
  // Only time changes the animals, so nothing that the keeper does can get round the rules of life.
  claim every pub method except [pass_tick] { identical(@colony, old @colony) }
  // Only feeding costs a meal.
  claim every pub method except [pass_tick, serve_meal, feed] { @meals == old @meals }
  // Only a polyp is ever told to swim off, so no press reaches into a later childhood.
  claim every id in 0..@bodies.size {
    if @bodies[id].is_told_to_swim { @colony.animals[id].stage == :polyp }
  }
  // Nothing else that the keeper does tells a polyp to swim off, or takes that back.
  claim every pub method except [pass_tick, tell_to_swim] {
    every id in 0..@bodies.size { is_told(self, id) == is_told(old self, id) }
  }
  // Nothing else that the keeper does can spoil a fright.
  claim every pub method except [pass_tick] {
    every id in 0..old @bodies.size {
      every ticks in 0..=60 {
        if is_shrinking_in(ticks, old self, id) { is_shrinking_in(ticks, self, id) }
      }
    }
  }

pub Tank is Json

pub fn Tank.new(seed: Int, genes: Genes) -> Tank {
  claim result.colony.animals is [founder] and (founder.stage, founder.genes) == (:larva, genes)
  claim are_perched_apart(result.colony, result.bodies)
  claim not is_told(result, 0)

  Tank { seed, colony: Colony(genes), bodies: [Body { position: Vector(250.0, 150.0), perch: 7 }] }
}

pub fn Tank.tick(self) -> Size { @colony.age }

pub fn Tank.season(self) -> Size { sea.season_at(@tick()) }

pub fn Tank.weather(self) -> Weather { sea.weather(@seed, @season()) }

pub fn Tank.center_of(self, id: Size) -> Vector { @bodies[id].center(@colony.animals[id]) }

pub fn Tank.living_ids(self) -> List<Size> {
  claim every id in 0..@colony.animals.size { result.has(id) == is_living(@colony.animals[id]) }

  var ids = List<Size>()
  for id, animal in @colony.animals {
    if animal.is_alive() { ids.push(id) }
  }

  ids
}

pub fn Tank.is_living_polyp(self, id: Size) -> Bool {
  @colony.animals[id].is_alive() and @colony.animals[id].stage == :polyp
}
