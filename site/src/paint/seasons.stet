// What the tide and each kind of weather add to the picture.
import browser
import ./brush { Pen, dot, ease, glow, hsl, oval, scatter, stroke }
import ./scenery
import ../tank/hardship
import ../tank/sea { Weather }
import ../tank/space { floor_y, width }

pub fn paint(pen: Pen, weather: Weather, is_high_tide: Bool, time: F64) {
  progress = (time / F64(sea.season_ticks)).floor_mod(1.0)
  presence = ease(min(progress, 1.0 - progress) * 16.0)
  if is_high_tide {
    scenery.open_surface(pen, time)
  } else {
    scenery.surface(pen, 2.0 + if weather == :storm { 6.0 * presence } else { 0.0 }, time)
  }

  pen.save()
  pen.global_alpha = presence
  match weather {
    :heatwave => bubbles(pen, time)
    :storm => rain(pen, time)
    :freeze => ice(pen, presence)
    :slugs => slug(pen, hardship.slug_x(progress), time)
    :bloom | :fair | :famine => {}
  }

  pen.restore()
}

fn bubbles(pen: Pen, time: F64) {
  pen.fill_style = "rgb(255 220 180 / 0.06)"
  for index in 0..36 {
    size = 1.5 + 3.0 * scatter(index, 1)
    y = (scatter(index, 2) * floor_y - time * size * 0.5).floor_mod(floor_y)
    dot(pen, scatter(index, 3) * width + 4.0 * (y / 18.0).sin(), y, size)
    stroke(pen, "rgb(255 220 180 / 0.35)", 0.8)
  }
}

fn rain(pen: Pen, time: F64) {
  for index in 0..70 {
    fall = (time / 16.0 + scatter(index, 1)).floor_mod(1.0)
    (x, y) = (scatter(index, 2) * (width + 40.0) - 40.0 * fall, 130.0 * fall)
    pen.begin_path()
    pen.move_to(x, y)
    pen.line_to(x + 6.0, y - 20.0)
    stroke(pen, "rgb(210 225 255 / {0.5 * (1.0 - fall)})", 1.0)
  }
}

fn ice(pen: Pen, thickness: F64) {
  pen.fill_style = "rgb(228 244 255 / 0.4)"
  for layer in 1..=2 {
    pen.begin_path()
    pen.move_to(0, 0)
    for index in 0..=64 {
      depth = 14.0 * F64(layer) + 46.0 * scatter(index, layer).powi(4)
      pen.line_to(width * F64(index) / 64.0, depth * thickness)
    }

    pen.line_to(width, 0)
    pen.fill()
  }
}

fn slug(pen: Pen, x: F64, time: F64) {
  pen.translate(x, floor_y + 2.0)
  pen.scale(1.0 + 0.05 * (time / 7.0).sin(), 1)
  glow(pen, 0.0, -10.0, 80.0, 285.0, 0.3)
  for index in 0..14 {
    along = F64(index) / 13.0
    length = 14.0 + 58.0 * along * (1.05 - along) + 6.0 * scatter(index, 1)
    plume(pen, -36.0 + 58.0 * along, length, -9.0 + 4.0 * (time / 8.0 + F64(index)).sin())
  }

  plume(pen, 34.0, 20.0, 4.0)
  plume(pen, 38.0, 17.0, 13.0)
  pen.fill_style = hsl(282.0, 70, 66)
  oval(pen, -4.0, -5.0, 48.0, 7.0)
  oval(pen, 30.0, -8.0, 16.0, 9.0)
  pen.fill_style = "#1b1033"
  dot(pen, 39.0, -10.0, 1.6)
}

fn plume(pen: Pen, x: F64, length: F64, bend: F64) {
  pen.begin_path()
  pen.move_to(x, -7)
  pen.quadratic_curve_to(x, -7.0 - length * 0.6, x + bend, -7.0 - length)
  stroke(pen, hsl(292.0, 75, 70), 3.6)
  pen.fill_style = "#ffb454"
  dot(pen, x + bend, -7.0 - length, 2.3)
}
