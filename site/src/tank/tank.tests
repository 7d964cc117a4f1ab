// The test helpers that need a Tank's private fields. The tests are beside each of its parts.
import ../life/colony { colony_of_one, drawn_colony, returned_colony }
import ../life/founders { Founder, genes_of }
import ../life/stage { Stage }

// ---- For the tests of the parts

const middle = Vector { x: 480.0, y: 250.0 }

fn new_tank() -> Tank { Tank(1, genes_of(:rapallo)) }

// Some of these places are outside the tank.
fn somewhere(x: u8, y: u8) -> Vector { Vector(F64(x) * 4.5 - 90.0, F64(y) * 3.0 - 90.0) }

fn Tank.stages(self) -> List<Stage> { @living_ids().map(id => @colony.animals[id].stage) }

fn Tank.shrimp(self) -> Int { @food.morsels.count(morsel => morsel.dish == :shrimp) }

// ---- Tanks that are put together by hand

pub fn tank_of_one(animal: Animal, seed: Int, tick: Size) -> Tank {
  Tank { seed, colony: colony_of_one(animal, tick), bodies: [Body { position: middle }] }
}

// Three calm medusae with these reserves, at rest in empty water. The founder is in the middle,
// with the others far to each side.
pub fn three_medusae(reserves: [Level], tick: Int = 402) -> Tank {
  var grown = Colony(genes_of(:rapallo))
  for _ in 0..tick - 1 {
    grown.pass_tick(List.filled(grown.animals.size, Conditions { food: 200 }))
  }

  grown.pass_tick(reserves.map(level => Conditions { drain: 10_000 - 12 - level }))
  expect grown.animals.map(it => (it.stage, it.reserves))
    == reserves.map(level => (Stage.medusa, level))
  bodies = [480.0, 100.0, 860.0].map(x => Body { position: Vector(x, middle.y) })
  Tank { seed: 1, colony: grown, bodies }
}

// Any founder's medusae in any sea, packed together or spread out, with currents running through
// them and perhaps a meal in the water. A third of these tanks are about to change season.
pub fn drawn_tank(draw: Int, years: Int) -> Tank {
  var rng = random.new(draw)
  season_end = sea.season_ticks * (1 + rng.below(4 * years))
  tick = max(400, season_end - 1 - rng.below(if rng.below(3) == 0 { 60 } else { 720 }))
  grown = drawn_colony(edit rng, genes_of(Founder.all[rng.below(3)]), tick)
  spread = 1 + rng.below(256)
  bodies = List.filled_by(grown.animals.size, _ => {
    Body { position: somewhere(u8(rng.below(spread)), u8(rng.below(spread))).kept_in_water(30.0) }
  })

  var tank = Tank { seed: rng.below(1000), colony: grown, bodies, meals: rng.below(4) }
  for _ in 0..rng.below(4) {
    place = tank.center_of(rng.below(bodies.size))
    span = Vector(rng.normal(), rng.normal()).with_length(300.0)
    _ = tank.stroke(place - span, place + span)
  }

  if rng.below(4) == 0 { _ = tank.feed(rng.below(bodies.size)) }
  tank
}

// Medusae with these returns and reserves, from the oldest to the youngest, all rising against
// the surface. A mild tick costs each of them 16.
pub fn at_the_surface(medusae: [(Int, Level)], tick: Size = 2000) -> Tank {
  bodies = List.filled_by(medusae.size, id => {
    x = 100.0 + 760.0 * F64(id) / F64(max(4, medusae.size - 1))
    Body { position: Vector(x, 60.0), velocity: Vector(0.0, -3.0) }
  })

  Tank { seed: 1, colony: returned_colony(medusae, genes_of(:bocas), tick), bodies }
}

// A Bocas line from which medusae with these returns have gone to sea. The others are at the
// surface.
pub fn having_sent(sent: [Int], others: [(Int, Level)], tick: Size) -> Tank {
  var tank = at_the_surface(others + sent.map(returns => (returns, Level(9000))), tick: tick)
  for id in others.size..tank.bodies.size { tank = with_one_at_sea(tank, id) }
  tank
}

// Skips to the next high tide. The animals are fed meanwhile, and stay where they are.
pub fn at_the_next_tide(take tank: Tank) -> Tank {
  while not tide.is_high(tank.tick()) {
    tank.colony.pass_tick(List.filled(tank.bodies.size, Conditions { food: 100 }))
  }

  tank
}

pub fn with_body_at(take tank: Tank, id: Size, position: Vector) -> Tank {
  tank.bodies[id].position = position
  tank
}

// One tick gives each of these calm Bocas medusae this much stress.
pub fn with_stress(take tank: Tank, stress: Level) -> Tank {
  tank.colony.pass_tick(List.filled(tank.bodies.size, Conditions { strain: stress + 13 }))
  tank
}

pub fn with_one_at_sea(take tank: Tank, id: Size) -> Tank {
  if not tank.colony.animals[id].is_fit_for_sea() or tank.colony.living() < 2 {
    panic("it can't go")
  }

  tank.colony.send_to_sea(id)
  tank
}

pub fn with_empty_pantry(tank: Tank) -> Tank { Tank { ..tank, meals: 0 } }

// ---- Slow models. They judge the advice, so they mustn't share its code.

// The rest of the season, with nothing to eat and no currents. Returns the medusae that fell under
// 40% before they reversed.
pub fn worn_down_unfed(take tank: Tank) -> Set<Size> {
  (weather, season) = (tank.weather(), tank.season())
  tank.food = Food {}
  tank.water = Water {}
  var worn_down = Set<Size>()
  var racing = tank.living_ids().filter(id => tank.colony.animals[id].reserves >= 4000)
  while tank.season() == season and not racing.is_empty() {
    conditions = List.filled_by(tank.bodies.size, id => tank.expose(id, weather))
    tank.age_colony(conditions)
    racing.retain(id => tank.colony.animals[id].stage == :medusa)
    for id in racing {
      if tank.colony.animals[id].reserves < 4000 { _ = worn_down.add(id) }
    }

    racing.retain(id => not worn_down.has(id))
  }

  worn_down
}

// The medusae that begin to reverse while a press is still working on them, with nothing to eat
// and no currents.
pub fn reversed_by_presses(take tank: Tank) -> Set<Size> {
  tank.food = Food {}
  tank.water = Water {}
  var reversed = Set<Size>()
  while tank.bodies.any(it => it.is_frightened_at(tank.tick())) {
    pressed = tank.living_ids().filter(id => tank.bodies[id].is_frightened_at(tank.tick()))
    weather = tank.weather()
    conditions = List.filled_by(tank.bodies.size, id => tank.expose(id, weather))
    tank.age_colony(conditions)
    for id in pressed {
      if tank.colony.animals[id].stage == :shrinking { _ = reversed.add(id) }
    }
  }

  reversed
}
