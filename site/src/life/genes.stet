// What a bud inherits from its parent.
import json { Json }

pub type Gift = Int where 1 <= it <= 3

pub data Genes {
  // The color of its glow, in degrees round the color wheel.
  hue: Int where 0 <= it < 360,
  tentacles: Int where 8 <= it <= 24,
  // How fast it swims toward food.
  speed: Gift,
  // How slowly a swimmer burns its reserves.
  thrift: Gift,
  // How quickly its stress fades.
  calm: Gift,
}

pub Genes is Json
