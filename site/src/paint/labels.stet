// The gauges beside each animal, the mark on a ready one, and the name of the one that's being
// followed.
import browser
import math { tau }
import ./brush { Pen, chevron, hsl, stroke }
import ./scenery { tide_hue }
import ../life/units { Level, full }
import ../tank/outline { gauge_width, label_offset }
import ../tank/space { Vector }
import ../tank/tank { Tank }
import ../words/names { name_of }

// These match the meters in style.css.
const mint = "#8fe8b4"
const gold = "#ffd479"
const coral = "#ff8585"

pub fn paint_gauges(pen: Pen, tank: Tank, id: Size, lead: F64) {
  animal = tank.colony.animals[id]
  if not animal.stage.has_mouth() { return }
  Vector { x, y } = anchor(tank, id, lead)
  gauge(pen, x, y, animal.reserves, if animal.is_well_fed() { mint } else { gold })
  if animal.stage.is_swimmer() and animal.stress > 0 {
    gauge(pen, x, y + 6.0, animal.stress, coral)
  }
}

// A ring round the bell, with an arrow rising on each side.
pub fn paint_ready_mark(pen: Pen, tank: Tank, id: Size, lead: F64) {
  body = tank.bodies[id]
  Vector { x, y } = body.position + body.velocity * lead
  color = hsl(tide_hue, 100, 81)
  pen.begin_path()
  pen.arc(x, y, 38, 0, tau)
  stroke(pen, color, 3.5)
  for side in [-52.0, 52.0] {
    chevron(pen, x + side, y - 4.0)
    stroke(pen, color, 3.5)
  }
}

pub fn paint_name(pen: Pen, tank: Tank, id: Size, lead: F64) {
  Vector { x, y } = anchor(tank, id, lead)
  pen.font = "italic 16px Palatino, Georgia, serif"
  pen.text_align = :center
  pen.fill_style = "#fff"
  pen.fill_text(name_of(id), x, if y > space.floor_y { y + 21.0 } else { y - 9.0 })
}

fn anchor(tank: Tank, id: Size, lead: F64) -> Vector {
  body = tank.bodies[id]
  body.position + body.velocity * lead + label_offset(tank.colony.animals[id].stage)
}

fn gauge(pen: Pen, x: F64, y: F64, level: Level, color: Str) {
  left = x - gauge_width / 2.0
  bar(pen, left, y, gauge_width, "rgb(255 255 255 / 0.16)")
  bar(pen, left, y, gauge_width * F64(level) / F64(full), color)
}

fn bar(pen: Pen, left: F64, y: F64, length: F64, color: Str) {
  pen.begin_path()
  pen.move_to(left, y)
  pen.line_to(left + length, y)
  stroke(pen, color, 3.0)
}
