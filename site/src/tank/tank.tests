import ../helpers/tanks { left_alone_until }
import ../life/colony { drawn_colony, returned_colony }
import ../life/founders { Founder, genes_of }
import ../life/stage { Stage }

fn new_tank() -> Tank { Tank(1, genes_of(:rapallo)) }

fn Tank.stages(self) -> List<Stage> { @living_ids().map(id => @colony.animals[id].stage) }

// Feeds the founder once on this day, which raises three swimmers.
fn fed_on_day(day: Int) -> Tank {
  var tank = left_alone_until(day * 60, new_tank())
  while tank.colony.animals[0].reserves < 8000 {
    expect tank.serve_meal(tank.center_of(0))
    for _ in 0..25 { tank.pass_tick() }
  }

  tank
}

test "a larva settles on the floor, and starves there if nobody feeds it" {
  var tank = left_alone_until(33 * 60, new_tank())
  expect tank.stages() == [:polyp] and tank.bodies[0].position == Vector(454.0, 508.0)
  tank = left_alone_until(34 * 60, tank)
  expect tank.stages().is_empty()
}

test "currents can sweep plankton down to a polyp" {
  var tank = new_tank()
  for day in 4..12 {
    tank = left_alone_until(day * 60, tank)
    _ = tank.stroke(Vector(454.0, 60.0), Vector(454.0, 480.0))
  }

  expect tank.colony.animals.size > 1 and tank.meals == 5
}

test "well-fed swimmers reverse in a heatwave, and each finds a perch of its own" {
  var tank = left_alone_until(12 * 60, fed_on_day(2))
  expect tank.stages() == [:medusa, :medusa, :medusa]
  tank = left_alone_until(23 * 60, tank)
  expect tank.stages() == [:polyp, :polyp, :polyp]
  expect Set.of(tank.bodies.filter_map(body => body.perch)).size == 3
  expect tank.bodies.all(body => body.position.y == space.floor_y)
}

test "a famine kills calm swimmers, but not one that was stirred in time" {
  var calm = left_alone_until(36 * 60, fed_on_day(26))
  expect calm.stages() == [:medusa, :medusa, :medusa]
  var stirred = copy calm
  stirred.stir_round(0)

  calm = left_alone_until(48 * 60, calm)
  stirred = left_alone_until(48 * 60, stirred)
  expect calm.stages().is_empty()
  founder = stirred.colony.animals[0]
  expect founder.is_alive() and founder.stage == :polyp and founder.chapters[4].worry == :stirring
}

test "the pantry gains a meal every three days, up to five" {
  var tank = new_tank()
  for served in [true, true, true, false] { expect tank.serve_meal(Vector(50.0, 50.0)) == served }
  expect tank.food.morsels.size == 24
  tank = left_alone_until(5 * 60, tank)
  expect tank.meals == 1
  tank = left_alone_until(30 * 60, tank)
  expect tank.meals == 5
}

test "the slug grazes only the polyps that it's passing, and only in its season" {
  var tank = left_alone_until(2 * 60, new_tank())
  for (weather, x, drain) in [(Weather.slugs, 460.0, 45), (:slugs, 560.0, 0), (:fair, 460.0, 0)] {
    around = Surroundings { weather, tick: 360, place: Vector(x, 460.0) }
    expect hardship.conditions(tank.colony.animals[0], around, 0).drain == drain
  }
}

test "one meal is enough for a polyp to bud twice and swim, whenever in the bloom it comes" {
  var tank = new_tank()
  day = each(2..8)
  tank = left_alone_until(day * 60, tank)
  expect tank.serve_meal(tank.center_of(0))
  tank = left_alone_until((day + 4) * 60, tank)
  expect tank.stages().count(stage => stage.is_swimmer()) == 3
}

type Move = serve(u8, u8) | sweep(u8, u8) | feed(u8) | frighten(u8) | wait(u8)

// Some of these places are outside the tank.
fn somewhere(x: u8, y: u8) -> Vector { Vector(F64(x) * 4.5 - 90.0, F64(y) * 3.0 - 90.0) }

test "whatever the keeper does, animals stay in the tank and never share a perch" (
  seed: u8,
  moves: [Move; 20],
) {
  set_time_limit(2m)
  var tank = Tank(seed, genes_of(:bocas))
  for move in moves {
    match move {
      :serve(x, y) => _ = tank.serve_meal(somewhere(x, y))
      :sweep(x, y) => _ = tank.stroke(somewhere(y, x), somewhere(x, y))
      :feed(id) => _ = tank.serve_meal(tank.center_of(id % tank.bodies.size))
      :frighten(id) => tank.stir_round(id % tank.bodies.size)
      :wait(ticks) => for _ in 0..ticks { tank.pass_tick() }
    }

    for _ in 0..40 { tank.pass_tick() }
    bodies = tank.living_ids().map(id => tank.bodies[id])
    expect bodies.all(it => 0.0 <= it.position.x <= 960.0 and 0.0 <= it.position.y <= 560.0)
    perches = bodies.filter_map(it => it.perch)
    expect Set.of(perches).size == perches.size
  }
}

// The meals are timed so that the first bud, the second or the polyp itself is due about tick 720.
test "no polyp buds or swims off once the heatwave has begun, however near it was" {
  var tank = new_tank()
  meal_tick = each(655, 595, 535) + each(-3, 0, 3)
  while tank.tick() < 720 {
    if tank.tick() - meal_tick is 0 | 30 { expect tank.serve_meal(tank.center_of(0)) }
    tank.pass_tick()
  }

  expect tank.weather() == :heatwave
  (lives, was_polyp) = (tank.bodies.size, tank.stages()[0] == :polyp)
  tank = left_alone_until(14 * 60, tank)
  expect (tank.bodies.size, tank.stages()[0] == :polyp) == (lives, was_polyp)
}

const middle = Vector { x: 480.0, y: 250.0 }

// Three calm medusae with these reserves, at rest in empty water. The founder is in the middle,
// with the others far to each side.
pub fn three_medusae(reserves: [Level], tick: Int = 402) -> Tank {
  var grown = Colony(genes_of(:rapallo))
  for _ in 0..tick - 1 {
    grown.pass_tick(List.filled(grown.animals.size, Conditions { food: 200 }))
  }

  grown.pass_tick(reserves.map(level => Conditions { drain: 10_000 - 12 - level }))
  expect grown.animals.map(it => (it.stage, it.reserves))
    == reserves.map(level => (Stage.medusa, level))
  bodies = [480.0, 100.0, 860.0].map(x => Body { position: Vector(x, middle.y) })
  Tank { seed: 1, colony: grown, bodies }
}

// Any founder's medusae in any sea, packed together or spread out, with currents running through
// them and perhaps a meal in the water. A third of these tanks are about to change season.
pub fn drawn_tank(draw: Int, years: Int) -> Tank {
  var rng = random.new(draw)
  season_end = sea.season_ticks * (1 + rng.below(4 * years))
  tick = max(400, season_end - 1 - rng.below(if rng.below(3) == 0 { 60 } else { 720 }))
  grown = drawn_colony(edit rng, genes_of(Founder.all[rng.below(3)]), tick)
  spread = 1 + rng.below(256)
  bodies = List.filled_by(grown.animals.size, _ => {
    Body { position: somewhere(u8(rng.below(spread)), u8(rng.below(spread))).kept_in_water(30.0) }
  })

  var tank = Tank { seed: rng.below(1000), colony: grown, bodies, meals: rng.below(4) }
  for _ in 0..rng.below(4) {
    place = tank.center_of(rng.below(bodies.size))
    span = Vector(rng.normal(), rng.normal()).with_length(300.0)
    _ = tank.stroke(place - span, place + span)
  }

  if rng.below(4) == 0 { _ = tank.feed(rng.below(bodies.size)) }
  tank
}

// Medusae with these returns and reserves, from the oldest to the youngest, all rising against
// the surface. A mild tick costs each of them 16.
pub fn at_the_surface(medusae: [(Int, Level)], tick: Size = 2000) -> Tank {
  bodies = List.filled_by(medusae.size, id => {
    x = 100.0 + 760.0 * F64(id) / F64(max(4, medusae.size - 1))
    Body { position: Vector(x, 60.0), velocity: Vector(0.0, -3.0) }
  })

  Tank { seed: 1, colony: returned_colony(medusae, genes_of(:bocas), tick), bodies }
}

// A Bocas line from which medusae with these returns have gone to sea. The others are at the
// surface.
pub fn having_sent(sent: [Int], others: [(Int, Level)], tick: Size) -> Tank {
  var tank = at_the_surface(others + sent.map(returns => (returns, Level(9000))), tick: tick)
  for id in others.size..tank.bodies.size { tank = with_one_at_sea(tank, id) }
  tank
}

// Skips to the next high tide. The animals are fed meanwhile, and stay where they are.
pub fn at_the_next_tide(take tank: Tank) -> Tank {
  while not tide.is_high(tank.tick()) {
    tank.colony.pass_tick(List.filled(tank.bodies.size, Conditions { food: 100 }))
  }

  tank
}

pub fn with_body_at(take tank: Tank, id: Size, position: Vector) -> Tank {
  tank.bodies[id].position = position
  tank
}

// One tick gives each of these calm Bocas medusae this much stress.
pub fn with_stress(take tank: Tank, stress: Level) -> Tank {
  tank.colony.pass_tick(List.filled(tank.bodies.size, Conditions { strain: stress + 13 }))
  tank
}

pub fn with_one_at_sea(take tank: Tank, id: Size) -> Tank {
  if not tank.colony.animals[id].is_fit_for_sea() or tank.colony.living() < 2 {
    panic("it can't go")
  }

  tank.colony.send_to_sea(id)
  tank
}

pub fn with_empty_pantry(tank: Tank) -> Tank { Tank { ..tank, meals: 0 } }

// The rest of the season, with nothing to eat and no currents. Returns the medusae that fell under
// 40% before they reversed.
pub fn worn_down_unfed(take tank: Tank) -> Set<Size> {
  (weather, season) = (tank.weather(), tank.season())
  tank.food = Food {}
  tank.water = Water {}
  var worn_down = Set<Size>()
  var racing = tank.living_ids().filter(id => tank.colony.animals[id].reserves >= 4000)
  while tank.season() == season and not racing.is_empty() {
    conditions = List.filled_by(tank.bodies.size, id => tank.expose(id, weather))
    tank.age_colony(conditions)
    racing.retain(id => tank.colony.animals[id].stage == :medusa)
    for id in racing {
      if tank.colony.animals[id].reserves < 4000 { _ = worn_down.add(id) }
    }

    racing.retain(id => not worn_down.has(id))
  }

  worn_down
}

// The medusae that begin to reverse while a press is still working on them, with nothing to eat
// and no currents.
pub fn reversed_by_presses(take tank: Tank) -> Set<Size> {
  tank.food = Food {}
  tank.water = Water {}
  var reversed = Set<Size>()
  while tank.bodies.any(it => it.is_frightened_at(tank.tick())) {
    pressed = tank.living_ids().filter(id => tank.bodies[id].is_frightened_at(tank.tick()))
    weather = tank.weather()
    conditions = List.filled_by(tank.bodies.size, id => tank.expose(id, weather))
    tank.age_colony(conditions)
    for id in pressed {
      if tank.colony.animals[id].stage == :shrinking { _ = reversed.add(id) }
    }
  }

  reversed
}

fn Tank.shrimp(self) -> Int { @food.morsels.count(morsel => morsel.dish == :shrimp) }

test "an animal bites until it has 95%, and not from then on" {
  (before, after, shrimp) = each((9499, 10_000, 7), (9500, 9488, 8))
  var tank = three_medusae([before, 5000, 5000])
  expect tank.serve_meal(middle)
  tank.pass_tick()
  expect (tank.colony.animals[0].reserves, tank.shrimp()) == (after, shrimp)
}

test "a sated medusa leaves a whole meal to its neighbor, which eats a shrimp every three ticks" {
  var tank = three_medusae([9988, 1000, 5000])
  tank.bodies[1].position = middle
  expect tank.serve_meal(middle)
  for eaten in 1..=4 {
    for _ in 0..3 { tank.pass_tick() }
    expect tank.shrimp() == 8 - eaten
    expect tank.colony.animals[1].reserves == 1000 + eaten * (800 - 3 * 12)
  }
}

test "a current carries a swimmer its own way, without frightening it or moving the others" {
  way = each(Vector(1.0, 0.0), Vector(-1.0, 0.0), Vector(0.0, 1.0), Vector(0.0, -1.0))
  var still = three_medusae([9988, 9988, 9988])
  var swept = copy still
  _ = swept.stroke(middle - way * 150.0, middle + way * 150.0)
  for _ in 0..30 { still.pass_tick() }
  for _ in 0..30 { swept.pass_tick() }

  // The stroke flows at about 4 a tick, and a swimmer soon picks up 70% of that.
  carried = swept.bodies[0].position - still.bodies[0].position
  expect carried.distance_to(way * 65.0) < 20.0
  expect swept.bodies[1..] == still.bodies[1..] and swept.colony.animals[0].stress == 0
}

test "neither a current nor stirring moves a larva or a polyp" {
  var still = left_alone_until(each(10, 100), new_tank())
  var swept = copy still
  place = swept.center_of(0)
  _ = swept.stroke(place - Vector(150.0, 0.0), place + Vector(150.0, 0.0))
  swept.stir_round(0)
  for _ in 0..30 { still.pass_tick() }
  for _ in 0..30 { swept.pass_tick() }
  expect swept.bodies == still.bodies
}

test "a fright adds 2.5% on each of 30 ticks, even far from the whirl, and then fades" {
  var tank = three_medusae([3000, 9988, 9988])
  tank.stir_round(0)
  tank.water = Water {}
  for ticks in 1..=30 {
    tank.pass_tick()
    expect tank.colony.animals.map(it => it.stress) == [250 * ticks, 0, 0]
  }

  tank.pass_tick()
  expect tank.colony.animals[0].stress == 7490
}

test "a storm sloshes swimmers and food sideways" {
  var calm = three_medusae([9988, 9988, 9988])
  expect calm.serve_meal(middle)
  var stormy = copy calm
  calm.move_water(:freeze)
  calm.move_animal(0, :freeze)
  stormy.move_water(:storm)
  stormy.move_animal(0, :storm)

  // The swell is 1.92 on this tick, and a swimmer picks up 12% of it.
  food_moved = stormy.food.morsels[0].position - calm.food.morsels[0].position
  swimmer_moved = stormy.bodies[0].position - calm.bodies[0].position
  expect food_moved.distance_to(Vector(1.92, 0.0)) < 0.01
  expect swimmer_moved.distance_to(Vector(0.23, 0.0)) < 0.01
}

test "a hungry medusa swims to the nearer of two meals" {
  side = each(1.0, -1.0)
  var tank = three_medusae([3000, 9988, 9988])
  expect tank.serve_meal(middle + Vector(-200.0 * side, -60.0))
  expect tank.serve_meal(middle + Vector(100.0 * side, -60.0))
  for _ in 0..40 { tank.pass_tick() }
  expect (tank.bodies[0].position.x - middle.x) * side > 40.0
  farther =
    tank.food.morsels.count(it => it.dish == :shrimp and (it.position.x - middle.x) * side < 0.0)
  expect farther == 8 and tank.shrimp() < 16
}

test "a medusa doesn't make for food while it's sated, or dazed by stirring" {
  var tank = three_medusae([9500, 9499, 9499])
  expect tank.serve_meal(Vector(300.0, 450.0))
  tank.stir_round(2)
  is_after_food =
    List.filled_by(3, id => tank.food.morsels.any(it => it.position == tank.goal_of(id)))
  expect is_after_food == [false, true, false]
}

test "swimmers nudge each other apart, but the dead nudge nobody" {
  (neighbor_reserves, push) = each((5000, -2.0), (0, 0.0))
  var tank = three_medusae([5000, neighbor_reserves, 5000])
  var alone = copy tank
  tank.bodies[1].position = middle + Vector(48.0, 0.0)
  expect tank.jostle(0) == Vector(push, 0.0)
  tank.pass_tick()
  alone.pass_tick()
  expect (tank.bodies[0].position.x - alone.bodies[0].position.x).is_near(0.12 * push, 0.001)
}

test "every bud sets off from the top of its own parent's stalk" {
  var tank = left_alone_until(24 * 60, fed_on_day(2))
  expect tank.stages() == [:polyp, :polyp, :polyp]
  stalk_tops = tank.bodies.map(it => it.position - Vector(0.0, 46.0))
  expect tank.serve_meal(stalk_tops[2])
  while tank.colony.animals.last()?.parent != some(2) {
    tank.pass_tick()
    for id, bud in tank.colony.animals {
      if bud.age == 0 and bud.parent is some(parent) {
        expect tank.bodies[id] == Body { position: stalk_tops[parent] }
      }
    }
  }
}

test "a tap finds the nearest living animal, if it's close" {
  var tank = three_medusae([5000, 5000, 0])
  tank.bodies[1].position = middle + Vector(30.0, 0.0)
  found = [441.0, 442.0, 494.0, 496.0, 860.0].map(x => tank.animal_at(Vector(x, middle.y)))
  expect found == [none, some(0), some(0), some(1), none]
}

test "a tap finds the animal whose outline it's in, and of two, the one with the nearer bell" {
  var tank = three_medusae([5000, 5000, 5000])
  tank.bodies[1].position = middle + Vector(each(0.0, 60.0), 100.0)
  expect tank.animal_at(middle + Vector(10.0, 45.0)) == 0
  expect tank.animal_at(middle + Vector(30.0, 90.0)) == 1
  expect tank.animal_at(middle + Vector(-70.0, 95.0)) == 0
}

test "between ticks, a tap finds an animal where it's drawn" {
  var tank = three_medusae([5000, 5000, 5000])
  tank.bodies[0].velocity = Vector(8.0, 0.0)
  found = [445.0, 446.0, 522.0, 523.0].map(x => tank.animal_at(Vector(x, middle.y), lead: 0.5))
  expect found == [none, some(0), some(0), none]
}

test "plankton drifts in at its season's rate, and what's left soon rots in a hard one" {
  (weather, each_day) = each((Weather.bloom, 22), (Weather.fair, 15), (Weather.famine, 0))
  var tank = new_tank(), arrived = 0
  for _ in 0..100 * ticks_per_day {
    tank.move_water(weather)
    arrived += tank.food.morsels.count(morsel => morsel.age == 1)
    tank.colony.pass_tick([Conditions {}])
  }

  expect (F64(arrived) / 100.0).is_near(F64(each_day), 1.0)
  expect tank.food.morsels.is_empty() == (each_day == 0)
  for _ in 0..83 { tank.move_water(:freeze) }
  expect tank.food.morsels.is_empty()
}

test "a medusa that reverses sinks smoothly to the nearest perch, and later swims from its stalk" {
  var tank = three_medusae([9988, 0, 0])
  tank.bodies[0].position = Vector(870.0, 250.0)
  tank.colony.pass_tick(List.filled(3, Conditions { strain: 8000 }))
  while tank.stages()[0] == :shrinking {
    before = tank.bodies[0].position
    tank.pass_tick()
    expect tank.bodies[0].position.distance_to(before) < 6.0
  }

  expect tank.bodies[0].position == Vector(870.0, 508.0)
  while tank.stages()[0] != :ephyra {
    _ = tank.serve_meal(tank.center_of(0))
    tank.pass_tick()
  }

  expect tank.bodies[0] == Body { position: Vector(870.0, 462.0) }
}

// The three medusae reverse on the same tick of the heatwave, and so compete for perches.
test "whenever an animal is fed, the whole meal is in its reach as soon as it has a mouth" {
  set_time_limit(2m)
  var tank = Tank(1, genes_of(each(Founder.rapallo, :shirahama, :bocas)))
  var stages_fed = Set<Stage>()
  while tank.tick() < 18 * ticks_per_day {
    if tank.tick() == 120 { expect tank.feed(0) }
    for id, animal in tank.colony.animals {
      if animal.stage_age % 40 != 0 { continue }
      var fed = Tank { ..tank, food: Food {} }
      expect fed.feed(id) and fed.meals == tank.meals - 1

      // The meal sinks apart from the tank, where no neighbor can take any of it.
      var meal = replace(edit fed.food, Food {})
      while not fed.colony.animals[id].stage.has_mouth() {
        fed.pass_tick()
        meal.pass_tick(_ => Vector {})
      }

      reach = body.reach(fed.colony.animals[id])
      in_reach = meal.morsels.count(it => it.position.distance_to(fed.center_of(id)) <= reach)
      expect (animal.stage, in_reach) == (animal.stage, 8)
      _ = stages_fed.add(animal.stage)
    }

    tank.pass_tick()
  }

  expect stages_fed.size == 6
}
