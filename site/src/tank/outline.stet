// The part of the tank in which a tap is on an animal.
import ./body { Body }
import ./space { Vector }
import ../life/animal { Animal }
import ../life/stage { Stage }

pub const gauge_width = 34.0

const head_radius = 38.0

// How far from its gauge a tap may land. That takes in the gauge of stress, which is just under it.
const gauge_margin = 8.0

// From the animal to its labels, which go under one that's on the floor, and over any other.
pub table label_offset(stage: Stage) -> Vector {
  :polyp or :blob                  => Vector(0.0, 14.0)
  :larva                           => Vector(0.0, -16.0)
  :ephyra or :medusa or :shrinking => Vector(0.0, -44.0)
}

// How far its tentacles or its stalk trail from its bell or head, and how far they've spread to
// each side by then.
table trail_of(stage: Stage) -> (F64, F64)? {
  :ephyra or :medusa or :shrinking => (110.0, 84.0)
  :polyp                           => (60.0, 32.0)
  :larva or :blob                  => none
}

pub fn holds(animal: Animal, body: Body, place: Vector) -> Bool {
  from_head = place - body.center(animal)
  from_gauge = place - body.position - label_offset(animal.stage)
  from_head.length() <= head_radius
    or is_on_trail(animal.stage, from_head.turned_by(-body.lean))
    or (animal.stage.has_mouth() and is_on_gauges(from_gauge))
}

fn is_on_trail(stage: Stage, offset: Vector) -> Bool {
  (length, spread) = trail_of(stage) else return false
  along = offset.y / length
  0.0 <= along <= 1.0 and offset.x.abs() <= head_radius + (spread - head_radius) * along
}

fn is_on_gauges(offset: Vector) -> Bool {
  offset.x.abs() <= gauge_width / 2.0 + gauge_margin and offset.y.abs() <= gauge_margin
}
