// What each animal eats and bears in a tick.
part of tank

const sated_from = 9500
const chewing_ticks = 3

// The animals eat in the order of their birth. Returns each one's conditions.
fn Tank.expose_animals(edit self, weather: Weather) -> List<Conditions> {
  claim result.size == @bodies.size
  claim every id in 0..@bodies.size { is_fair_exposure(self, id, weather, result[id]) }

  var conditions = List<Conditions>()
  for id in 0..@bodies.size { conditions.push(@expose(id, weather)) }

  conditions
}

// Lets an animal take a bite, and returns all that happens to it in this tick.
fn Tank.expose(edit self, id: Size, weather: Weather) -> Conditions {
  claim may_befall(@colony.animals[id], weather, result)
  claim is_felt(@colony.animals[id], @bodies[id], weather, @tick(), result)
  claim is_passed_on(self, id, result)

  // It gets just what goes from the water. The sated, the dead, those at sea and those with no
  // mouth leave it all for the others.
  claim @food.total() + result.food == (old @food).total()
  spec eater = old @colony.animals[id]
  claim if eater.reserves >= 9500
      or not is_living(eater)
      or eater.stage is :larva | :shrinking | :blob {
    identical(@food, old @food)
  }

  animal = @colony.animals[id]
  if not animal.is_alive() {
    return Conditions { is_fit_for_swimmers: not weather.is_hard() }
  }

  place = @center_of(id)
  can_bite = animal.stage.has_mouth()
    and animal.reserves < sated_from
    and (@tick() + id) % chewing_ticks == 0
  eaten: Level = if can_bite { @food.bite(place, body.reach(animal)) } else { 0 }
  churn = if @bodies[id].is_frightened_at(@tick()) { 1.0 } else { @water.churn_at(place) }
  felt = hardship.conditions(animal, Surroundings { weather, tick: @tick(), place, churn }, eaten)
  Conditions { ..felt, is_told_to_swim: @bodies[id].is_told_to_swim }
}
