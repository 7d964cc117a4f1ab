import ../helpers/tanks { left_alone_until }

test "currents can sweep plankton down to a polyp" {
  var tank = new_tank()
  for day in 4..12 {
    tank = left_alone_until(day * 60, tank)
    _ = tank.stroke(Vector(454.0, 60.0), Vector(454.0, 480.0))
  }

  expect tank.colony.animals.size > 1 and tank.meals == 5
}

test "a current carries a swimmer its own way, without frightening it or moving the others" {
  way = each(Vector(1.0, 0.0), Vector(-1.0, 0.0), Vector(0.0, 1.0), Vector(0.0, -1.0))
  var still = three_medusae([9988, 9988, 9988])
  var swept = copy still
  _ = swept.stroke(middle - way * 150.0, middle + way * 150.0)
  for _ in 0..30 { still.pass_tick() }
  for _ in 0..30 { swept.pass_tick() }

  // The stroke flows at about 4 a tick, and a swimmer soon picks up 70% of that.
  carried = swept.bodies[0].position - still.bodies[0].position
  expect carried.distance_to(way * 65.0) < 20.0
  expect swept.bodies[1..] == still.bodies[1..] and swept.colony.animals[0].stress == 0
}

test "neither a current nor a fright moves a larva or a polyp" {
  var still = left_alone_until(each(10, 100), new_tank())
  var swept = copy still
  place = swept.center_of(0)
  _ = swept.stroke(place - Vector(150.0, 0.0), place + Vector(150.0, 0.0))
  swept.frighten(0)
  for _ in 0..30 { still.pass_tick() }
  for _ in 0..30 { swept.pass_tick() }
  expect swept.bodies == still.bodies
}

test "a storm sloshes swimmers and food sideways" {
  var calm = three_medusae([9988, 9988, 9988])
  expect calm.serve_meal(middle)
  var stormy = copy calm
  calm.move_water(:freeze)
  calm.move_animal(0, :freeze)
  stormy.move_water(:storm)
  stormy.move_animal(0, :storm)

  // The swell is 1.92 on this tick, and a swimmer picks up 12% of it.
  food_moved = stormy.food.morsels[0].position - calm.food.morsels[0].position
  swimmer_moved = stormy.bodies[0].position - calm.bodies[0].position
  expect food_moved.distance_to(Vector(1.92, 0.0)) < 0.01
  expect swimmer_moved.distance_to(Vector(0.23, 0.0)) < 0.01
}

test "a hungry medusa swims to the nearer of two meals" {
  side = each(1.0, -1.0)
  var tank = three_medusae([3000, 9988, 9988])
  expect tank.serve_meal(middle + Vector(-200.0 * side, -60.0))
  expect tank.serve_meal(middle + Vector(100.0 * side, -60.0))
  for _ in 0..40 { tank.pass_tick() }
  expect (tank.bodies[0].position.x - middle.x) * side > 40.0
  farther =
    tank.food.morsels.count(it => it.dish == :shrimp and (it.position.x - middle.x) * side < 0.0)
  expect farther == 8 and tank.shrimp() < 16
}

test "a medusa doesn't make for food while it's sated, or dazed by a fright" {
  var tank = three_medusae([9500, 9499, 9499])
  expect tank.serve_meal(Vector(300.0, 450.0))
  tank.frighten(2)
  is_after_food =
    List.filled_by(3, id => tank.food.morsels.any(it => it.position == tank.goal_of(id)))
  expect is_after_food == [false, true, false]
}

test "swimmers nudge each other apart, but the dead nudge nobody" {
  (neighbor_reserves, push) = each((5000, -2.0), (0, 0.0))
  var tank = three_medusae([5000, neighbor_reserves, 5000])
  var alone = copy tank
  tank.bodies[1].position = middle + Vector(48.0, 0.0)
  expect tank.jostle(0) == Vector(push, 0.0)
  tank.pass_tick()
  alone.pass_tick()
  expect (tank.bodies[0].position.x - alone.bodies[0].position.x).is_near(0.12 * push, 0.001)
}

test "plankton drifts in at its season's rate, and what's left soon rots in a hard one" {
  (weather, each_day) = each((Weather.bloom, 22), (Weather.fair, 15), (Weather.famine, 0))
  var tank = new_tank(), arrived = 0
  for _ in 0..100 * ticks_per_day {
    tank.move_water(weather)
    arrived += tank.food.morsels.count(morsel => morsel.age == 1)
    tank.colony.pass_tick([Conditions {}])
  }

  expect (F64(arrived) / 100.0).is_near(F64(each_day), 1.0)
  expect tank.food.morsels.is_empty() == (each_day == 0)
  for _ in 0..83 { tank.move_water(:freeze) }
  expect tank.food.morsels.is_empty()
}

test "a medusa that reverses sinks smoothly to the nearest perch, and later swims from its stalk" {
  var tank = three_medusae([9988, 0, 0])
  tank.bodies[0].position = Vector(870.0, 250.0)
  tank.colony.pass_tick(List.filled(3, Conditions { strain: 8000 }))
  while tank.stages()[0] == :shrinking {
    before = tank.bodies[0].position
    tank.pass_tick()
    expect tank.bodies[0].position.distance_to(before) < 6.0
  }

  expect tank.bodies[0].position == Vector(870.0, 508.0)
  while tank.stages()[0] != :ephyra {
    _ = tank.serve_meal(tank.center_of(0))
    tank.pass_tick()
  }

  expect tank.bodies[0] == Body { position: Vector(870.0, 462.0) }
}
