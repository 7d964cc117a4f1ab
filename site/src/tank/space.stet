// Places in the tank. Distances are in the picture's units, with y pointing down, and speeds are in
// units a tick.
import json { Json }

pub const width = 960.0
pub const height = 560.0
pub const surface_y = 30.0
pub const floor_y = 508.0

pub data Vector { x: F64 = 0.0, y: F64 = 0.0 }
pub Vector is vector
pub Vector is Json

pub fn Vector.new(x: F64, y: F64) -> Vector { Vector { x, y } }

pub fn Vector.length(self) -> F64 { (@x * @x + @y * @y).sqrt() }

pub fn Vector.distance_to(self, other: Vector) -> F64 { (other - self).length() }

// A vector of zero has no direction, so it stays zero.
pub fn Vector.with_length(self, length: F64) -> Vector {
  if @length() == 0.0 { self } else { self * (length / @length()) }
}

// The angle is in radians, clockwise as it's seen.
pub fn Vector.turned_by(self, angle: F64) -> Vector {
  Vector(@x * angle.cos() - @y * angle.sin(), @x * angle.sin() + @y * angle.cos())
}

// The nearest place that's in the water, and at least `margin` from its edges.
pub fn Vector.kept_in_water(self, margin: F64) -> Vector {
  Vector(@x.clamp(margin, width - margin), @y.clamp(surface_y + margin, floor_y - margin))
}

expect Vector(3.0, 4.0).with_length(10.0) == Vector(6.0, 8.0)
expect Vector {}.with_length(10.0) == Vector {}
expect Vector(-5.0, 900.0).kept_in_water(10.0) == Vector(10.0, 498.0)
