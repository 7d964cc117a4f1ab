// What a bud inherits from its parent.
import json { Json }

pub type Gift = Int where 1 <= it <= 3

pub data Genes {
  // The color of its glow, in degrees round the color wheel.
  hue: Int where 0 <= it < 360,
  tentacles: Int where 8 <= it <= 24,
  // How fast it swims toward food.
  speed: Gift,
  // How slowly a swimmer burns its reserves.
  thrift: Gift,
  // How quickly its stress fades.
  calm: Gift,
}

pub Genes is Json

// What a medusa burns on each tick, in the mildest sea.
pub fn Genes.medusa_upkeep(self) -> Int { 18 - 2 * @thrift }

// How much of a swimmer's stress fades on each tick.
pub fn Genes.calming(self) -> Int { 4 + 3 * @calm }
