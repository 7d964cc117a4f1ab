import ../life/animal { Conditions }
import ../life/founders { Founder, genes_of }
import ../life/stage { Stage }

test "a swimmer can reach a morsel in any corner of the tank" {
  wanted = each(Stage.ephyra, Stage.medusa)
  var swimmer = Animal.larva(genes_of(:shirahama))
  while swimmer.stage != wanted { swimmer.pass_tick(Conditions { food: 100 }, has_room: false) }

  morsel = Vector(each(4.0, 956.0), each(34.0, 504.0))
  var moving = Body { position: Vector(480.0, 250.0) }
  for _ in 0..3000 { moving.swim(swimmer, morsel, Vector {}) }
  expect moving.position.distance_to(morsel) <= reach(swimmer)
}

test "a gift for speed makes a medusa swim farther, and an ephyra goes four fifths as far" {
  slow = distance_swum(:shirahama, :medusa)
  middling = distance_swum(:rapallo, :medusa)
  fast = distance_swum(:bocas, :medusa)
  expect (middling / slow).is_near(2.8 / 2.2, 0.001) and (fast / slow).is_near(3.4 / 2.2, 0.001)
  expect (distance_swum(:bocas, :ephyra) / fast).is_near(0.8, 0.05)
}

// How far a new swimmer gets in three beats of its bell.
fn distance_swum(founder: Founder, stage: Stage) -> F64 {
  var swimmer = Animal.larva(genes_of(founder)), moving = Body { position: Vector(100.0, 250.0) }
  while swimmer.stage != stage { swimmer.pass_tick(Conditions { food: 100 }, has_room: false) }
  for _ in 0..114 {
    moving.swim(swimmer, Vector(900.0, 250.0), Vector {})
    swimmer.pass_tick(Conditions { food: 100 })
  }

  moving.position.x - 100.0
}
