// What moves through the water: food, and the keeper's currents.
import browser
import ./brush { Pen, dot, ease, hsl, mix, oval, stroke }
import ../tank/food { Morsel }
import ../tank/space { Vector }
import ../tank/water { Water }

pub fn paint_morsel(pen: Pen, morsel: Morsel, lead: F64) {
  age = F64(morsel.age) + lead
  freshness = ease((F64(morsel.dish.keeps_ticks) - age) / 40.0)
  Vector { x, y } = morsel.position
  match morsel.dish {
    :plankton => {
      brightness = freshness * ease(age / 20.0) * (0.8 + 0.2 * (age / 5.0).sin())
      pen.fill_style = hsl(95.0, 95, 72, alpha: 0.16 * brightness)
      dot(pen, x, y, 5.5)
      pen.fill_style = hsl(85.0, 100, 80, alpha: brightness)
      dot(pen, x, y, 2.0)
    }
    :shrimp => {
      pen.fill_style = hsl(24.0, 100, 65, alpha: 0.2 * freshness)
      dot(pen, x, y, 7.0)
      pen.fill_style = hsl(26.0, 100, 72, alpha: freshness)
      oval(pen, x, y, 4.6, 2.0, turn: x + 0.6 * (age / 2.0 + x).sin())
    }
  }
}

// Each gust is a few streaks, which turn from white to coral where the water churns.
pub fn paint_currents(pen: Pen, currents: Water) {
  for gust in currents.gusts {
    churn = currents.churn_at(gust.position)
    color =
      "rgb(240 {mix(250.0, 150.0, churn)} {mix(255.0, 150.0, churn)} / {0.42 * gust.strength()})"
    across = Vector(-gust.direction.y, gust.direction.x)
    for lane in -1..=1 {
      traveled = 44.0 * (1.0 - gust.strength()) - 12.0 * F64(lane.abs()) - 16.0
      tail = gust.position + across * (13.0 * F64(lane)) + gust.direction * traveled
      streak(pen, currents, tail)
      stroke(pen, color, 1.3)
    }
  }
}

// Traces the way that the water would carry a speck from here.
fn streak(pen: Pen, currents: Water, from: Vector) {
  var place = from
  pen.begin_path()
  pen.move_to(place.x, place.y)
  for _ in 0..3 {
    place += currents.flow_at(place).with_length(8.0)
    pen.line_to(place.x, place.y)
  }
}
