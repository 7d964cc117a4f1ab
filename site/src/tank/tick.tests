import crc
import ../helpers/tanks { kept_by_hints_until, left_alone_until, old_tank, varied_sea }
import ../life/founders { Founder, genes_of }

// Feeds the founder once on this day, which raises three swimmers.
fn fed_on_day(day: Int) -> Tank {
  var tank = left_alone_until(day * 60, new_tank())
  while tank.colony.animals[0].reserves < 8000 {
    expect tank.serve_meal(tank.center_of(0))
    for _ in 0..25 { tank.pass_tick() }
  }

  tank
}

test "a larva settles on the floor, and starves there if nobody feeds it" {
  var tank = left_alone_until(33 * 60, new_tank())
  expect tank.stages() == [:polyp] and tank.bodies[0].position == Vector(454.0, 508.0)
  tank = left_alone_until(34 * 60, tank)
  expect tank.stages().is_empty()
}

test "well-fed swimmers reverse in a heatwave, and each finds a perch of its own" {
  var tank = left_alone_until(12 * 60, fed_on_day(2))
  expect tank.stages() == [:medusa, :medusa, :medusa]
  tank = left_alone_until(23 * 60, tank)
  expect tank.stages() == [:polyp, :polyp, :polyp]
  expect Set.of(tank.bodies.filter_map(body => body.perch)).size == 3
  expect tank.bodies.all(body => body.position.y == space.floor_y)
}

test "a famine kills calm swimmers, but not one that was frightened in time" {
  var calm = left_alone_until(36 * 60, fed_on_day(26))
  expect calm.stages() == [:medusa, :medusa, :medusa]
  var frightened = copy calm
  frightened.frighten(0)

  calm = left_alone_until(48 * 60, calm)
  frightened = left_alone_until(48 * 60, frightened)
  expect calm.stages().is_empty()
  founder = frightened.colony.animals[0]
  expect founder.is_alive() and founder.stage == :polyp and founder.chapters[4].worry == :stirring
}

test "the pantry gains a meal every three days, up to five" {
  var tank = new_tank()
  for served in [true, true, true, false] { expect tank.serve_meal(Vector(50.0, 50.0)) == served }
  expect tank.food.morsels.size == 24
  tank = left_alone_until(5 * 60, tank)
  expect tank.meals == 1
  tank = left_alone_until(30 * 60, tank)
  expect tank.meals == 5
}

test "one meal is enough for a polyp to bud twice and swim, whenever in the bloom it comes" {
  var tank = new_tank()
  day = each(2..8)
  tank = left_alone_until(day * 60, tank)
  expect tank.serve_meal(tank.center_of(0))
  tank = left_alone_until((day + 4) * 60, tank)
  expect tank.stages().count(stage => stage.is_swimmer()) == 3
}

// The meals are timed so that the first bud, the second or the polyp itself is due about tick 720.
test "no polyp buds or swims off once the heatwave has begun, however near it was" {
  var tank = new_tank()
  meal_tick = each(655, 595, 535) + each(-3, 0, 3)
  while tank.tick() < 720 {
    if tank.tick() - meal_tick is 0 | 30 { expect tank.serve_meal(tank.center_of(0)) }
    tank.pass_tick()
  }

  expect tank.weather() == :heatwave
  (lives, was_polyp) = (tank.bodies.size, tank.stages()[0] == :polyp)
  tank = left_alone_until(14 * 60, tank)
  expect (tank.bodies.size, tank.stages()[0] == :polyp) == (lives, was_polyp)
}

test "every bud sets off from the top of its own parent's stalk" {
  var tank = left_alone_until(24 * 60, fed_on_day(2))
  expect tank.stages() == [:polyp, :polyp, :polyp]
  stalk_tops = tank.bodies.map(it => it.position - Vector(0.0, 46.0))
  expect tank.serve_meal(stalk_tops[2])
  while tank.colony.animals.last()?.parent != some(2) {
    tank.pass_tick()
    for id, bud in tank.colony.animals {
      if bud.age == 0 and bud.parent is some(parent) {
        expect tank.bodies[id] == Body { position: stalk_tops[parent] }
      }
    }
  }
}

type Move = serve(u8, u8) | sweep(u8, u8) | feed(u8) | frighten(u8) | wait(u8)

test "whatever the keeper does, animals stay in the tank and never share a perch" (
  seed: u8,
  moves: [Move; 20],
) {
  set_time_limit(2m)
  var tank = Tank(seed, genes_of(:bocas))
  for move in moves {
    match move {
      :serve(x, y) => _ = tank.serve_meal(somewhere(x, y))
      :sweep(x, y) => _ = tank.stroke(somewhere(y, x), somewhere(x, y))
      :feed(id) => _ = tank.serve_meal(tank.center_of(id % tank.bodies.size))
      :frighten(id) => tank.frighten(id % tank.bodies.size)
      :wait(ticks) => for _ in 0..ticks { tank.pass_tick() }
    }

    for _ in 0..40 { tank.pass_tick() }
    bodies = tank.living_ids().map(id => tank.bodies[id])
    expect bodies.all(it => 0.0 <= it.position.x <= 960.0 and 0.0 <= it.position.y <= 560.0)
    perches = bodies.filter_map(it => it.perch)
    expect Set.of(perches).size == perches.size
  }
}

// A checksum of every life, with all of its chapters, after the hints have been followed once a
// day.
fn lives_after(tank: Tank, days: Int) -> u32 {
  kept = kept_by_hints_until(tank.tick() + days * 60, tank)
  crc.crc32(0, json.encode(kept.colony))
}

// The checksums in these two tests are from the last version without Swim off. Don't make them
// again.
test "with no press, every life in a new line runs as it did before there was a button" {
  set_time_limit(2m)
  (founder, checksum) =
    each((Founder.rapallo, 3913569632), (Founder.shirahama, 887370584), (Founder.bocas, 3629298641))
  expect lives_after(Tank(varied_sea, genes_of(founder)), 144) == checksum
}

// Both of these fill the tank, where a polyp swims off without its buds.
test "with no press, every life in a saved colony runs as it did before there was a button" {
  set_time_limit(2m)
  (seed, tick, checksum) = each((1, 2370, 434736104), (0, 7910, 3666071006))
  expect lives_after(old_tank(:rapallo, seed, tick), 48) == checksum
}

// What the last version without tides made of the tank below. Don't make this again.
const left_alone: Str = embed "left_alone.json"

test "with nothing pressed, every animal lives through a tide just as it did before there were any" {
  expect left_alone_until(2880, old_tank(:bocas, 3, 1970)) == json.decode<Tank>(left_alone)
}
