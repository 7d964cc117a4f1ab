// A polyp, drawn with its foot at the origin.
import browser
import ./brush { Pen, dot, ease, glow, hsl, oval, stroke }
import ./swimmer { Pose }
import ../life/animal { Animal, ripening_ticks }

// `growth` goes from 0 to 1 as the stalk rises.
pub fn paint(pen: Pen, animal: Animal, growth: F64, time: F64) {
  hue = F64(animal.genes.hue)
  sway = 4.0 * (time / 24.0).sin()

  pen.save()
  pen.scale(growth, growth)
  glow(pen, sway, -40.0, 58.0, hue, 0.22)
  pen.fill_style = hsl(hue, 60, 70, alpha: 0.7)
  oval(pen, 0.0, 0.0, 11.0, 2.6)
  branch(pen, hue, sway - 15.0, -27.0, -0.7, 0.62, time + 9.0)
  branch(pen, hue, sway, -48.0, sway * 0.04, 1.0, time)
  if animal.ripeness > 0 { bud(pen, animal, sway, time) }
  pen.restore()
}

// A stalk up to (x, y), which ends in a head with a crown of tentacles.
fn branch(pen: Pen, hue: F64, x: F64, y: F64, turn: F64, size: F64, time: F64) {
  stalk(pen, hue, x, y, 3.0 * size)
  pen.save()
  pen.translate(x, y)
  pen.rotate(turn)
  pen.scale(size, size)
  pen.fill_style = hsl(hue, 90, 88, alpha: 0.85)
  for index in -4..=4 {
    angle = 0.42 * F64(index) + 0.14 * (time / 9.0 + F64(index)).sin()
    (tip_x, tip_y) = (21.0 * angle.sin(), -6.0 - 17.0 * angle.cos())
    pen.begin_path()
    pen.move_to(0, -2)
    pen.quadratic_curve_to(tip_x * 0.8, tip_y * 0.2, tip_x, tip_y)
    stroke(pen, hsl(hue, 85, 85, alpha: 0.6), 1.0)
    dot(pen, tip_x, tip_y, 1.2)
  }

  oval(pen, 0.0, 0.0, 4.6, 8.0)
  pen.fill_style = "#f5636b"
  oval(pen, 0.0, 0.0, 2.4, 5.2)
  pen.restore()
}

fn stalk(pen: Pen, hue: F64, x: F64, y: F64, width: F64) {
  pen.begin_path()
  pen.move_to(0, 0)
  pen.quadratic_curve_to(-2, y * 0.6, x, y)
  stroke(pen, hsl(hue, 60, 74, alpha: 0.8), width)
}

fn bud(pen: Pen, animal: Animal, sway: F64, time: F64) {
  size = 0.25 + 0.75 * ease(F64(animal.ripeness) / F64(ripening_ticks))
  stalk(pen, F64(animal.genes.hue), sway + 18.0, -27.0, 1.6)
  pen.translate(sway + 20.0, -32.0)
  pen.rotate(0.5)
  pen.scale(size, size)
  swimmer.paint(pen, animal.genes, Pose { maturity: 0.0 }, time)
}
