// Small helpers that all of the drawings share.
import browser
import math { tau }

pub type Pen = CanvasRenderingContext2D

pub fn hsl(hue: F64, saturation: Int, lightness: Int, alpha: F64 = 1.0) -> Text {
  "hsl({hue} {saturation}% {lightness}% / {alpha})"
}

pub fn mix(from: F64, to: F64, amount: F64) -> F64 { from + (to - from) * amount }

// Goes from 0 to 1 as `amount` does, gently at both ends.
pub fn ease(amount: F64) -> F64 {
  t = amount.clamp(0.0, 1.0)
  t * t * (3.0 - 2.0 * t)
}

// A number from 0 to 1 that looks random, but is the same in every frame.
pub fn scatter(index: Int, salt: Int) -> F64 {
  ((F64(index) * 12.9898 + F64(salt) * 78.233).sin() * 43758.5453).floor_mod(1.0)
}

pub fn oval(pen: Pen, x: F64, y: F64, x_radius: F64, y_radius: F64, turn: F64 = 0.0) {
  pen.begin_path()
  pen.ellipse(x, y, x_radius, y_radius, turn, 0, tau)
  pen.fill()
}

pub fn dot(pen: Pen, x: F64, y: F64, radius: F64) { oval(pen, x, y, radius, radius) }

// Traces an arrowhead that points up, with its tip at (x, y).
pub fn chevron(pen: Pen, x: F64, y: F64) {
  pen.begin_path()
  pen.move_to(x - 9.0, y + 8.0)
  pen.line_to(x, y)
  pen.line_to(x + 9.0, y + 8.0)
}

pub fn glow(pen: Pen, x: F64, y: F64, radius: F64, hue: F64, alpha: F64) {
  light = pen.create_radial_gradient(x, y, 0, x, y, radius)
  light.add_color_stop(0, hsl(hue, 95, 68, alpha: alpha))
  light.add_color_stop(0.45, hsl(hue, 95, 62, alpha: alpha * 0.3))
  light.add_color_stop(1, hsl(hue, 95, 60, alpha: 0.0))
  pen.fill_style = light
  dot(pen, x, y, radius)
}

pub fn stroke(pen: Pen, color: Str, width: F64) {
  pen.stroke_style = color
  pen.line_width = width
  pen.stroke()
}
