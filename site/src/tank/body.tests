import ../life/animal { Conditions }
import ../life/founders { genes_of }
import ../life/stage { Stage }

test "a swimmer can reach a morsel in any corner of the tank" {
  wanted = each(Stage.ephyra, Stage.medusa)
  var swimmer = Animal.larva(genes_of(:shirahama))
  while swimmer.stage != wanted { swimmer.pass_tick(Conditions { food: 100 }, has_room: false) }

  morsel = Vector(each(4.0, 956.0), each(34.0, 504.0))
  var moving = Body { position: Vector(480.0, 250.0) }
  for _ in 0..3000 { moving.swim(swimmer, morsel, Vector {}) }
  expect moving.position.distance_to(morsel) <= reach(swimmer)
}
