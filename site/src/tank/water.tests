const middle = Vector { x: 480.0, y: 250.0 }

test "one stroke carries what's near it, and churns nothing" {
  var water = Water {}
  _ = water.stroke(Vector(100.0, 250.0), Vector(900.0, 250.0))
  expect water.flow_at(middle).x > 4.0 and water.flow_at(middle).y == 0.0
  expect water.flow_at(Vector(480.0, 400.0)) == Vector {}
  for x in 0..960 { expect water.churn_at(Vector(F64(x), 250.0)) == 0.0 }
}

test "a stroke is the same whether it's reported once or at every pixel" {
  var once = Water {}, often = Water {}, from = Vector(100.0, 250.0)
  _ = once.stroke(from, Vector(356.0, 250.0))
  for x in 100..=356 { from = often.stroke(from, Vector(F64(x), 250.0)) }
  expect often == once and once.gusts.size == 7
}

test "scrubbing to and fro churns the water, until it settles" {
  var water = Water {}, from = middle
  for turn in 0..6 {
    from = water.stroke(from, Vector(if turn % 2 == 0 { 400.0 } else { 560.0 }, 250.0))
  }

  expect water.churn_at(middle) == 1.0
  for _ in 0..70 { water.pass_tick() }
  expect water == Water {}
}

test "endless stirring keeps only the newest gusts" {
  var water = Water {}
  for _ in 0..50 { water.whirl(Vector(100.0, 100.0)) }
  water.whirl(middle)
  expect water.gusts.size == 90 and water.churn_at(middle) == 1.0
}

test "strokes that pile up make a current no faster than three gusts" {
  var water = Water {}
  for _ in 0..5 { _ = water.stroke(Vector(300.0, 250.0), Vector(660.0, 250.0)) }
  expect water.flow_at(middle).x.is_near(5.7, 0.001)
}

fn lifts_after(from: Vector, to: Vector, ticks: Int) -> Bool {
  var water = Water {}
  _ = water.stroke(middle + from, middle + to)
  for _ in 0..ticks { water.pass_tick() }
  water.lifts_at(middle)
}

test lifts_after {
  Vector(0.0, 150.0), Vector(0.0, -150.0), 0     => true
  Vector(0.0, 150.0), Vector(0.0, -150.0), 60    => true
  Vector(0.0, 150.0), Vector(0.0, -150.0), 69    => false
  Vector(0.0, -150.0), Vector(0.0, 150.0), 0     => false
  Vector(100.0, 150.0), Vector(100.0, -150.0), 0 => false
  Vector(-150.0, 40.0), Vector(150.0, -40.0), 0  => true
  Vector(-150.0, 5.0), Vector(150.0, -5.0), 0    => false
}

test "a whirl rises on one side, but isn't the keeper's own current" {
  var water = Water {}
  water.whirl(middle)
  side = middle - Vector(50.0, 0.0)
  expect water.flow_at(side).y < -4.0 and not water.lifts_at(side)
}
