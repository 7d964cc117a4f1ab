import ../helpers/tanks { well_kept_until }
import ../life/founders { Founder }
import ../life/stage { Stage }

test "a tap finds the nearest living animal, if it's close" {
  var tank = three_medusae([5000, 5000, 0])
  tank.bodies[1].position = middle + Vector(30.0, 0.0)
  found = [441.0, 442.0, 494.0, 496.0, 860.0].map(x => tank.animal_at(Vector(x, middle.y)))
  expect found == [none, some(0), some(0), some(1), none]
}

test "a tap finds the animal whose outline it's in, and of two, the one with the nearer bell" {
  var tank = three_medusae([5000, 5000, 5000])
  tank.bodies[1].position = middle + Vector(each(0.0, 60.0), 100.0)
  expect tank.animal_at(middle + Vector(10.0, 45.0)) == 0
  expect tank.animal_at(middle + Vector(30.0, 90.0)) == 1
  expect tank.animal_at(middle + Vector(-70.0, 95.0)) == 0
}

test "between ticks, a tap finds an animal where it's drawn" {
  var tank = three_medusae([5000, 5000, 5000])
  tank.bodies[0].velocity = Vector(8.0, 0.0)
  found = [445.0, 446.0, 522.0, 523.0].map(x => tank.animal_at(Vector(x, middle.y), lead: 0.5))
  expect found == [none, some(0), some(0), none]
}

// Its parts are given from its position, before it leans, as paint/ draws them at their widest.
table extremities(stage: Stage) -> List<(F64, F64)> {
  :larva                           => [(16.0, 0.0), (0.0, 16.0), (0.0, -16.0)]
  :polyp                           => [(11.0, 3.0), (33.0, -19.0), (25.0, -58.0), (4.0, -72.0)]
  :ephyra or :medusa or :shrinking => [(0.0, -34.0), (62.0, 64.0), (75.0, 97.0), (20.0, 106.0)]
  :blob                            => [(17.0, -2.0), (0.0, -19.0)]
}

// A gauge stays level, and a swimmer has a second one for its stress.
table gauge_heights(stage: Stage) -> List<F64> {
  :polyp             => [14.0]
  :ephyra or :medusa => [-44.0, -38.0]
  else               => []
}

test "in any game, a tap on any part of an animal finds it or a nearer one, and far off finds none" (
  draw: u32,
) {
  set_time_limit(2m)
  var rng = random.new(draw)
  tank = well_kept_until(rng.below(3400), founder: Founder.all[rng.below(3)], seed: rng.below(1000))
  for id in tank.living_ids() {
    (body, stage) = (tank.bodies[id], tank.colony.animals[id].stage)
    (across, down) =
      (Vector(body.lean.cos(), body.lean.sin()), Vector(-body.lean.sin(), body.lean.cos()))
    for side in [-1.0, 1.0] {
      parts = extremities(stage).map(((x, y)) => across * (side * x) + down * y)
        + gauge_heights(stage).map(y => Vector(side * 18.0, y))
      for place in parts.map(part => body.position + part) {
        found = tank.animal_at(place) else panic("a tap on an animal serves a meal")
        expect tank.center_of(found).distance_to(place) <= tank.center_of(id).distance_to(place)
      }

      for water in [across * (side * 70.0), down * -60.0, down * 115.0] {
        expect tank.animal_at(tank.center_of(id) + water) != id
      }
    }
  }
}
