// The water, the light and the floor. Times are in ticks.
import browser
import ./brush { Pen, chevron, dot, hsl, mix, oval, scatter, stroke }
import ../tank/sea { Weather }
import ../tank/space { floor_y, height, surface_y, width }

// This matches the tide's color in style.css.
pub const tide_hue = 187.0

// The color of the sunlit water, and how strong the sunbeams are.
pub data Light { red: F64, green: F64, blue: F64, beams: F64 }
pub Light is vector

pub table light_of(weather: Weather) -> Light {
  :bloom    => Light { red: 22.0, green: 122.0, blue: 118.0, beams: 1.0 }
  :fair     => Light { red: 22.0, green: 98.0, blue: 150.0, beams: 0.9 }
  :slugs    => Light { red: 52.0, green: 88.0, blue: 150.0, beams: 0.7 }
  :heatwave => Light { red: 186.0, green: 92.0, blue: 56.0, beams: 1.6 }
  :storm    => Light { red: 54.0, green: 62.0, blue: 96.0, beams: 0.1 }
  :freeze   => Light { red: 92.0, green: 136.0, blue: 176.0, beams: 0.6 }
  :famine   => Light { red: 50.0, green: 66.0, blue: 80.0, beams: 0.35 }
}

// Light fades to the same midnight blue in any weather, as `depth` goes from 0 to 1.
fn Light.at_depth(self, depth: F64, alpha: F64 = 1.0) -> Text {
  "rgb({mix(@red, 5.0, depth)} {mix(@green, 14.0, depth)} {mix(@blue, 34.0, depth)} / {alpha})"
}

pub fn backdrop(pen: Pen, light: Light, time: F64) {
  water = pen.create_linear_gradient(0, 0, 0, height)
  water.add_color_stop(0, light.at_depth(0.0))
  water.add_color_stop(0.4, light.at_depth(0.58))
  water.add_color_stop(1, light.at_depth(0.88))
  pen.fill_style = water
  pen.fill_rect(0, 0, width, height)

  sunbeams(pen, light.beams, time)
  pen.fill_style = light.at_depth(0.92, alpha: 0.5)
  ridge(pen, 400.0, 42.0, 0.6)
  for index in 0..9 { kelp(pen, index, time) }
  pen.fill_style = light.at_depth(0.96, alpha: 0.8)
  ridge(pen, 462.0, 22.0, 3.1)
  for index in 9..15 { kelp(pen, index, time) }
  marine_snow(pen, time)
  floor(pen, light)
}

fn sunbeams(pen: Pen, strength: F64, time: F64) {
  beam = pen.create_linear_gradient(0, 0, 0, 440)
  beam.add_color_stop(0, "rgb(235 255 240 / {0.05 * strength})")
  beam.add_color_stop(1, "rgb(235 255 240 / 0)")
  pen.fill_style = beam
  for index in 0..18 {
    x = 120.0 + scatter(index / 3, 1) * 840.0 + 26.0 * (time / 90.0 + F64(index / 3)).sin()
    spread = 8.0 + 15.0 * F64(index % 3)
    pen.begin_path()
    pen.move_to(x - spread, 0)
    pen.line_to(x + spread, 0)
    pen.line_to(x - 130.0 + spread * 2.4, 440)
    pen.line_to(x - 130.0 - spread * 2.4, 440)
    pen.fill()
  }
}

fn ridge(pen: Pen, level: F64, roughness: F64, phase: F64) {
  pen.begin_path()
  pen.move_to(0, height)
  for step in 0..=80 {
    x = width * F64(step) / 80.0
    bumps =
      (x / 140.0 + phase).sin() + 0.4 * (x / 53.0 + 2.0 * phase).sin() + 0.12 * (x / 19.0).sin()
    pen.line_to(x, level - roughness * bumps)
  }

  pen.line_to(width, height)
  pen.fill()
}

// The fronds crowd the two ends of the tank, and leave the middle clear.
fn kelp(pen: Pen, index: Int, time: F64) {
  inset = scatter(index, 2).powi(2) * 190.0
  root = if index % 2 == 0 { inset } else { width - inset }
  tallness = 170.0 + scatter(index, 3) * 230.0
  pen.begin_path()
  for step in -24..=24 {
    up = 1.0 - F64(step.abs()) / 24.0
    sway = 26.0 * up * (time / 45.0 + F64(index) - up * 4.0).sin()
    half_width = (3.0 + 34.0 * up) * (1.0 - up) * (1.0 + 0.2 * (up * 30.0).sin())
    pen.line_to(root + sway + F64(step).sign() * half_width, floor_y - up * tallness)
  }

  pen.fill()
}

fn marine_snow(pen: Pen, time: F64) {
  pen.fill_style = "rgb(210 235 255 / 0.16)"
  for index in 0..70 {
    size = 0.5 + scatter(index, 4)
    x = (scatter(index, 5) * width + time * 0.12 * size).floor_mod(width)
    y = (scatter(index, 6) * height + time * 0.09 * size).floor_mod(height)
    dot(pen, x, y, size)
  }
}

fn floor(pen: Pen, light: Light) {
  sand = pen.create_linear_gradient(0, floor_y - 12.0, 0, height)
  sand.add_color_stop(0, "#2b3f52")
  sand.add_color_stop(1, light.at_depth(0.95))
  pen.fill_style = sand
  ridge(pen, floor_y - 9.0, 3.0, 1.0)
  for index in 0..70 {
    (x, y) = (scatter(index, 7) * width, floor_y - 3.0 + F64(index) * 0.75)
    size = 1.5 + scatter(index, 8).powi(4) * 15.0
    hue = 195.0 + scatter(index, 9) * 50.0
    pen.fill_style = hsl(hue, 30, 13)
    oval(pen, x, y, size * 1.4, size * 0.75)
    pen.fill_style = hsl(hue, 22, 30 - index / 6)
    oval(pen, x, y - size * 0.2, size * 1.25, size * 0.58)
  }
}

// The air above the water. `choppiness` is the height of the waves.
pub fn surface(pen: Pen, choppiness: F64, time: F64) {
  pen.begin_path()
  pen.move_to(-5, -5)
  for step in -1..=97 {
    x = 10.0 * F64(step)
    wave = (x / 46.0 + time / 14.0).sin() + 0.6 * (x / 23.0 - time / 10.0).sin()
    pen.line_to(x, surface_y - 10.0 + choppiness * wave)
  }

  pen.line_to(width + 5.0, -5)
  pen.fill_style = "rgb(225 248 255 / 0.16)"
  pen.fill()
  stroke(pen, "rgb(225 248 255 / 0.45)", 1.2)
}

// At high tide, bright water floods over the top of the tank, and arrows rise through where the
// surface was.
pub fn open_surface(pen: Pen, time: F64) {
  flood = pen.create_linear_gradient(0, 0, 0, 3.0 * surface_y)
  flood.add_color_stop(0, hsl(tide_hue, 100, 84, alpha: 0.85))
  flood.add_color_stop(0.35, hsl(tide_hue, 100, 70, alpha: 0.35))
  flood.add_color_stop(1, hsl(tide_hue, 100, 70, alpha: 0.0))
  pen.fill_style = flood
  pen.fill_rect(0, 0, width, 3.0 * surface_y)
  for index in 0..24 {
    rise = (time / 50.0 + 0.5 * F64(index % 2)).floor_mod(1.0)
    chevron(pen, 20.0 + 40.0 * F64(index), 56.0 * (1.0 - rise))
    stroke(pen, hsl(tide_hue, 100, 96, alpha: 3.2 * rise * (1.0 - rise)), 2.4)
  }
}
