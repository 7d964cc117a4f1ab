// The whole simulation: a colony, the water that it lives in, and the keeper's pantry.
import json { Json }
import random
import ./body { Body, Perch }
import ./food { Food }
import ./fright { fright_ticks, ticks_to_take_hold, would_reverse }
import ./hardship { Surroundings }
import ./outline
import ./sea { Weather }
import ./space { Vector }
import ./tide
import ./water { Water }
import ../life/animal { Animal, Conditions, has_only_left }
import ../life/colony { Colony, capacity }
import ../life/genes { Genes }
import ../life/laws {
  all_accounted_for, all_bud_lawfully, all_explained_by, all_live_lawfully, all_stay,
  all_swim_off_lawfully, swims_off_lawfully, given_by, gives_warning, is_accounted_for,
  is_explained_by, is_living, polyps_wait, returns_of,
}
import ../life/units { Level, ticks_per_day }

part laws

pub const pantry_size = 5
pub const restock_ticks = 3 * ticks_per_day

const sated_from = 9500
const chewing_ticks = 3

pub type Tank {
  pub readonly seed: Int,
  pub readonly colony: Colony,
  // These are in the same order as the colony's animals.
  pub readonly bodies: List<Body>,
  pub readonly food: Food = Food {},
  pub readonly water: Water = Water {},
  pub readonly meals: Int where 0 <= it <= pantry_size = 3,
}
  claim @bodies.size == @colony.animals.size
  // Animals never come to share a perch.
  claim every method {
    if are_perched_apart(old @colony, old @bodies) { are_perched_apart(@colony, @bodies) }
  }
  // Only time changes the animals, so nothing that the keeper does can get round the rules of life.
  claim every pub method except [pass_tick] { identical(@colony, old @colony) }
  // Only feeding costs a meal.
  claim every pub method except [pass_tick, serve_meal, feed] { @meals == old @meals }
  // Only a polyp is ever told to swim off, so no press reaches into a later childhood.
  claim every id in 0..@bodies.size {
    if @bodies[id].is_told_to_swim { @colony.animals[id].stage == :polyp }
  }
  // Nothing else that the keeper does tells a polyp to swim off, or takes that back.
  claim every pub method except [pass_tick, tell_to_swim] {
    every id in 0..@bodies.size { is_told(self, id) == is_told(old self, id) }
  }
  // Nothing else that the keeper does can spoil a fright.
  claim every pub method except [pass_tick] {
    every id in 0..old @bodies.size {
      every ticks in 0..=60 {
        if is_shrinking_in(ticks, old self, id) { is_shrinking_in(ticks, self, id) }
      }
    }
  }

pub Tank is Json

pub fn Tank.new(seed: Int, genes: Genes) -> Tank {
  claim result.colony.animals is [founder] and (founder.stage, founder.genes) == (:larva, genes)
  claim are_perched_apart(result.colony, result.bodies)
  claim not is_told(result, 0)

  Tank { seed, colony: Colony(genes), bodies: [Body { position: Vector(250.0, 150.0), perch: 7 }] }
}

pub fn Tank.tick(self) -> Size { @colony.age }

pub fn Tank.season(self) -> Size { sea.season_at(@tick()) }

pub fn Tank.weather(self) -> Weather { sea.weather(@seed, @season()) }

pub fn Tank.center_of(self, id: Size) -> Vector { @bodies[id].center(@colony.animals[id]) }

pub fn Tank.living_ids(self) -> List<Size> {
  claim every id in 0..@colony.animals.size { result.has(id) == is_living(@colony.animals[id]) }

  var ids = List<Size>()
  for id, animal in @colony.animals {
    if animal.is_alive() { ids.push(id) }
  }

  ids
}

// Whether it could ride a high tide out to sea.
pub fn Tank.is_ready(self, id: Size) -> Bool {
  claim result == (is_living(@colony.animals[id]) and is_seaworthy(self, id))

  @colony.animals[id].is_fit_for_sea() and not @bodies[id].is_frightened_at(@tick())
}

// Of the living animals whose outlines hold a place, the one whose bell or head is nearest. `lead`
// is how much of the next tick has gone by, since they're drawn that much further on.
pub fn Tank.animal_at(self, place: Vector, lead: F64 = 0.0) -> Size? {
  @living_ids()
    .map(id => (id, place - @bodies[id].velocity * lead))
    .filter(((id, at)) => outline.holds(@colony.animals[id], @bodies[id], at))
    .min_by(((id, at)) => @center_of(id).distance_to(at))?.0
}

// Returns false if the pantry is empty.
pub fn Tank.serve_meal(edit self, place: Vector) -> Bool {
  claim result == (old @meals > 0)
  claim if result { @meals == old @meals - 1 } else { identical(self, old self) }
  claim if result { @food.total() == (old @food).total() + 6400 }

  if @meals == 0 { return false }
  @meals -= 1
  @food.add_meal(place)
  true
}

// Serves a meal to one animal. If it has no mouth yet, the meal waits where it will be a polyp.
// Returns false if the pantry is empty.
pub fn Tank.feed(edit self, id: Size) -> Bool {
  require @colony.animals[id].is_alive()
  claim result == (old @meals > 0)
  claim if result {
    @meals == old @meals - 1 and @food.total() == (old @food).total() + 6400
  } else {
    @meals == 0 and identical(@food, old @food)
  }

  if @colony.animals[id].stage.has_mouth() { return @serve_meal(@center_of(id)) }
  perch = @take_perch(id)
  @serve_meal(body.perch_position(perch))
}

pub fn Tank.stroke(edit self, from: Vector, to: Vector) -> Vector { @water.stroke(from, to) }

// A current or a neighbor can push a swimmer out of the whirl, so its fright goes with it.
pub fn Tank.stir_round(edit self, id: Size) {
  claim if would_reverse(@colony.animals[id], @seed, @tick()) { is_shrinking_in(60, self, id) }

  @water.whirl(@center_of(id))
  if @colony.animals[id].stage.is_swimmer() {
    @bodies[id].frightened_until = @tick() + fright_ticks
  }
}

pub fn Tank.is_living_polyp(self, id: Size) -> Bool {
  @colony.animals[id].is_alive() and @colony.animals[id].stage == :polyp
}

// Has a living polyp swim off at its first chance, and does nothing to any other animal.
pub fn Tank.tell_to_swim(edit self, id: Size) {
  spec animal = old @colony.animals[id]
  claim is_told(self, id)
    == (is_told(old self, id) or (is_living(animal) and animal.stage == :polyp))

  // That's all that changes.
  claim identical(self, Tank { ..old self, bodies: @bodies })
  claim every other in 0..@bodies.size {
    was = (old @bodies)[other]
    identical(
      @bodies[other],
      if other == id { Body { ..was, is_told_to_swim: is_told(self, id) } } else { was },
    )
  }

  if @is_living_polyp(id) { @bodies[id].is_told_to_swim = true }
}

pub fn Tank.pass_tick(edit self) {
  claim all_live_lawfully(old @colony, @colony)
  claim all_bud_lawfully(old @colony, @colony)
  claim every id in 0..old @bodies.size { loses_what_it_gives(id, old @colony, @colony) }
  claim every id in 0..old @bodies.size {
    gives_warning((old @colony).animals[id], @colony.animals[id])
  }

  // A fright that's sure to work comes a tick nearer to it.
  claim every id in 0..old @bodies.size {
    every ticks in 1..=60 {
      if is_shrinking_in(ticks, old self, id) { is_shrinking_in(ticks - 1, self, id) }
    }
  }

  claim @colony.animals.count(animal => is_living(animal)) <= 16

  // An animal leaves only if it's ready, at high tide, in the keeper's own current, and with
  // another left alive in the tank.
  claim every id in 0..@bodies.size {
    if has_left(id, old @colony, @colony) {
      could_go(self, id, old @tick()) and @colony.animals.count(animal => is_living(animal)) >= 1
    }
  }

  // One that could go only stays if it's the last, and then none that went was younger.
  claim every id in 0..@bodies.size {
    if is_living(@colony.animals[id]) and could_go(self, id, old @tick()) {
      is_last_and_youngest(id, old @colony, @colony)
    }
  }

  // A season lasts 720 ticks, and every second one is hard.
  claim if (old @colony.age / 720) % 2 == 1 { polyps_wait(old @colony, @colony) }

  // A polyp swims off early just if it has been told to, and that lasts just while it's a polyp.
  claim every id in 0..old @bodies.size {
    swims_off_lawfully(
      id,
      old @colony,
      @colony,
      is_told(old self, id),
      (old @colony.age / 720) % 2 == 0,
    )
  }

  claim every id in 0..@bodies.size {
    is_told(self, id) == (is_told(old self, id) and @colony.animals[id].stage == :polyp)
  }

  // The pantry gains a meal every three days, up to five.
  claim @meals == if @colony.age % 180 == 0 { min(old @meals + 1, 5) } else { old @meals }

  (weather, start) = (@weather(), @tick())
  @move_water(weather)
  ids = @living_ids()
  for at, id in ids {
    // Each animal that settles sees the perches that were taken earlier in this tick.
    invariant if are_perched_apart(old @colony, old @bodies) { are_perched_apart(@colony, @bodies) }
    invariant every other in 0..@bodies.size {
      @bodies[other].frightened_until == (old @bodies)[other].frightened_until
        and is_told(self, other) == is_told(old self, other)
    }

    // Having a perch is what gets it a new body as it swims off, and so ends the press.
    invariant every done in ids[..at] {
      done < @bodies.size and if is_told(self, done) { @bodies[done].perch is not none }
    }

    @move_animal(id, weather)
  }

  var conditions = List<Conditions>()
  for id in 0..@bodies.size {
    invariant every done in 0..id { may_befall(@colony.animals[done], weather, conditions[done]) }
    invariant every done in 0..id {
      is_felt(@colony.animals[done], @bodies[done], weather, @tick(), conditions[done])
    }

    invariant every done in 0..id { is_passed_on(self, done, conditions[done]) }

    conditions.push(@expose(id, weather))
  }

  spec before = self
  @age_colony(conditions)
  prove every id in 0..before.bodies.size {
    every ticks in 1..=60 {
      if is_shrinking_in(ticks, before, id) { is_shrinking_in(ticks - 1, self, id) }
    }
  } by {
    animal = before.colony.animals[id]
    if animal.stage == :medusa and is_shrinking_in(60, before, id) {
      prove is_living(animal) and not @colony.animals[id].is_at_sea
      prove is_felt(animal, before.bodies[id], weather, start, conditions[id])
      prove is_explained_by(conditions[id], animal, @colony.animals[id])
      fright.promise_outlasts_a_tick(animal, @colony.animals[id], @seed, before.tick())
    }
  }

  prove every id in 0..before.bodies.size {
    gives_warning(before.colony.animals[id], @colony.animals[id])
  }

  if @tick() % restock_ticks == 0 and @meals < pantry_size { @meals += 1 }
  @let_out_to_sea(start)
}

fn Tank.is_lifted(self, id: Size) -> Bool {
  @bodies[id].touches_surface(@colony.animals[id]) and @water.lifts_at(@bodies[id].position)
}

// Ends the tick that began at `start`.
fn Tank.let_out_to_sea(edit self, start: Size) {
  claim has_only_let_out(old self, self)
  claim every id in 0..@bodies.size {
    if has_left(id, old @colony, @colony) { could_go(self, id, start) }
  }

  claim every id in 0..@bodies.size {
    if is_living(@colony.animals[id]) and could_go(self, id, start) {
      is_last_and_youngest(id, old @colony, @colony)
    }
  }

  if not tide.is_high(start) { return }
  while @colony.living() > 1 {
    invariant has_only_let_out(old self, self)

    id = @oldest_to_go() else return
    prove every other in 0..@bodies.size {
      if is_living(@colony.animals[other]) and is_at_the_gate(old self, other) {
        is_at_the_gate(self, other)
          and (old @colony).animals[id].age >= (old @colony).animals[other].age
      }
    }

    @colony.send_to_sea(id)
  }
}

fn Tank.oldest_to_go(self) -> Size? {
  claim if result is some(id) { id < @bodies.size and is_at_the_gate(self, id) }
  claim every other in 0..@bodies.size {
    if is_at_the_gate(self, other) {
      result is some(id) and @colony.animals[id].age >= @colony.animals[other].age
    }
  }

  @living_ids()
    .filter(id => @is_ready(id) and @is_lifted(id))
    .min_by(id => -@colony.animals[id].age)
}

// A storm sloshes the whole tank from side to side.
fn Tank.swell(self, weather: Weather) -> Vector {
  if weather == :storm { Vector(2.6 * (F64(@tick()) / 19.0).sin(), 0.0) } else { Vector {} }
}

fn Tank.move_water(edit self, weather: Weather) {
  var rng = random.stream(~@seed, @tick())
  if rng.below(ticks_per_day) < weather.plankton { @food.add_plankton(edit rng) }
  if weather.is_hard() { @food.blight() }
  swell = @swell(weather)
  @water.pass_tick()
  @food.pass_tick(place => @water.flow_at(place) + swell)
}

fn Tank.move_animal(edit self, id: Size, weather: Weather) {
  animal = @colony.animals[id]
  place = @bodies[id].position
  if animal.stage.is_swimmer() {
    push = @water.flow_at(place) * 0.7 + @swell(weather) + @jostle(id)
    @bodies[id].swim(animal, @goal_of(id), push)
  } else {
    perch = @take_perch(id)
    @bodies[id].settle(animal, perch)
  }
}

// An animal keeps the perch that it has, or else takes the nearest that's free.
fn Tank.take_perch(edit self, id: Size) -> Perch {
  perch = @bodies[id].perch else @free_perch_near(@bodies[id].position)
  @bodies[id].perch = perch
  perch
}

// A hungry swimmer makes for the nearest food, and any other wanders on a path of its own. In
// churning water it's too dazed to do either.
fn Tank.goal_of(self, id: Size) -> Vector {
  place = @bodies[id].position
  if @water.churn_at(place) > 0.0 { return place }
  is_hungry = @colony.animals[id].reserves < sated_from
  if is_hungry and @food.nearest_to(place) is some(morsel) { return morsel }
  phase = F64(@tick()) / 170.0 + 2.4 * F64(id)
  Vector(480.0 + 380.0 * phase.sin(), 220.0 + 120.0 * (1.7 * phase).cos())
}

// Swimmers nudge each other apart.
fn Tank.jostle(self, id: Size) -> Vector {
  var push = Vector {}
  for other, animal in @colony.animals {
    if not (animal.is_alive() and animal.stage.is_swimmer()) { continue }
    away = @bodies[id].position - @bodies[other].position
    push += away.with_length(max(0.0, 80.0 - away.length()) / 16.0)
  }

  push
}

fn Tank.free_perch_near(self, place: Vector) -> Perch {
  claim every id in 0..@bodies.size {
    if @colony.animals[id].is_alive() { @bodies[id].perch != some(result) }
  }

  taken = @living_ids().filter_map(id => @bodies[id].perch)
  free = List.filled_by(capacity, perch => perch).filter(perch => not taken.has(perch))
  free.min_by(perch => body.perch_position(perch).distance_to(place))
    else panic("there's a perch for every living animal")
}

// Lets an animal take a bite, and returns all that happens to it in this tick.
fn Tank.expose(edit self, id: Size, weather: Weather) -> Conditions {
  claim may_befall(@colony.animals[id], weather, result)
  claim is_felt(@colony.animals[id], @bodies[id], weather, @tick(), result)
  claim is_passed_on(self, id, result)

  // It gets just what goes from the water. The sated, the dead, those at sea and those with no
  // mouth leave it all for the others.
  claim @food.total() + result.food == (old @food).total()
  spec eater = old @colony.animals[id]
  claim if eater.reserves >= 9500
      or not is_living(eater)
      or eater.stage is :larva | :shrinking | :blob {
    identical(@food, old @food)
  }

  animal = @colony.animals[id]
  if not animal.is_alive() {
    return Conditions { is_fit_for_swimmers: not weather.is_hard() }
  }

  place = @center_of(id)
  can_bite = animal.stage.has_mouth()
    and animal.reserves < sated_from
    and (@tick() + id) % chewing_ticks == 0
  eaten: Level = if can_bite { @food.bite(place, body.reach(animal)) } else { 0 }
  churn = if @bodies[id].is_frightened_at(@tick()) { 1.0 } else { @water.churn_at(place) }
  felt = hardship.conditions(animal, Surroundings { weather, tick: @tick(), place, churn }, eaten)
  Conditions { ..felt, is_told_to_swim: @bodies[id].is_told_to_swim }
}

// A new swimmer, whether it's a bud or the polyp itself, sets off from the top of the stalk.
fn Tank.age_colony(edit self, conditions: [Conditions]) {
  require conditions.size == @bodies.size
  proved require every id in 0..@bodies.size {
    if is_told(self, id) and is_living(@colony.animals[id]) { @bodies[id].perch is not none }
  }

  claim all_live_lawfully(old @colony, @colony)
  claim all_bud_lawfully(old @colony, @colony)
  claim all_stay(old @colony, @colony)
  claim all_accounted_for(old @colony, @colony, conditions)
  claim all_explained_by(conditions, old @colony, @colony)
  claim all_swim_off_lawfully(conditions, old @colony, @colony)
  claim every id in 0..@bodies.size {
    is_told(self, id) == (is_told(old self, id) and @colony.animals[id].stage == :polyp)
  }

  claim if conditions.all(it => not it.is_fit_for_swimmers) { polyps_wait(old @colony, @colony) }
  claim every id in 0..old @bodies.size {
    if @colony.animals[id].stage == :medusa {
      @bodies[id].frightened_until == (old @bodies)[id].frightened_until
    }
  }

  centers = List.filled_by(@bodies.size, id => @center_of(id))
  @colony.pass_tick(conditions)
  @bodies = List.filled_by(@colony.animals.size, id => {
    animal = @colony.animals[id]
    if id >= centers.size {
      Body { position: centers[animal.parent else panic("a bud has a parent")] }
    } else if animal.stage == :ephyra and @bodies[id].perch is not none {
      Body { position: centers[id] }
    } else {
      @bodies[id]
    }
  })
}
