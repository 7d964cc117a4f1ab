test "an animal bites until it has 95%, and not from then on" {
  (before, after, shrimp) = each((9499, 10_000, 7), (9500, 9488, 8))
  var tank = three_medusae([before, 5000, 5000])
  expect tank.serve_meal(middle)
  tank.pass_tick()
  expect (tank.colony.animals[0].reserves, tank.shrimp()) == (after, shrimp)
}

test "a sated medusa leaves a whole meal to its neighbor, which eats a shrimp every three ticks" {
  var tank = three_medusae([9988, 1000, 5000])
  tank.bodies[1].position = middle
  expect tank.serve_meal(middle)
  for eaten in 1..=4 {
    for _ in 0..3 { tank.pass_tick() }
    expect tank.shrimp() == 8 - eaten
    expect tank.colony.animals[1].reserves == 1000 + eaten * (800 - 3 * 12)
  }
}

test "a fright adds 2.5% on each of 30 ticks, even far from the whirl, and then fades" {
  var tank = three_medusae([3000, 9988, 9988])
  tank.frighten(0)
  tank.water = Water {}
  for ticks in 1..=30 {
    tank.pass_tick()
    expect tank.colony.animals.map(it => it.stress) == [250 * ticks, 0, 0]
  }

  tank.pass_tick()
  expect tank.colony.animals[0].stress == 7490
}
