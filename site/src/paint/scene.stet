// One frame of the tank, from back to front.
import browser
import ./brush { Pen, ease }
import ./creature
import ./drift
import ./labels
import ./scenery { light_of }
import ./seasons
import ../tank/sea
import ../tank/space
import ../tank/tank { Tank }
import ../tank/tide

const weather_fade_ticks = 50.0

// `lead` is how much of the next tick has gone by, which keeps motion smooth between ticks.
pub fn paint(pen: Pen, tank: Tank, lead: F64) {
  time = F64(tank.tick()) + lead
  weather = tank.weather()
  earlier = sea.weather(tank.seed, max(0, tank.season() - 1))
  change = ease(time.floor_mod(F64(sea.season_ticks)) / weather_fade_ticks)

  scale = F64(pen.canvas.width) / space.width
  pen.set_transform(scale, 0, 0, scale, 0, 0)
  pen.line_cap = :round
  pen.line_join = :round
  scenery.backdrop(pen, light_of(earlier) * (1.0 - change) + light_of(weather) * change, time)
  drift.paint_currents(pen, tank.water)
  for morsel in tank.food.morsels { drift.paint_morsel(pen, morsel, lead) }
  for id, animal in tank.colony.animals { creature.paint(pen, animal, tank.bodies[id], time) }
  seasons.paint(pen, weather, tide.is_high(tank.tick()), time)
}

pub fn paint_labels(pen: Pen, tank: Tank, followed: Size, lead: F64) {
  for id in tank.living_ids() {
    if tide.is_high(tank.tick()) and tank.is_ready(id) {
      labels.paint_ready_mark(pen, tank, id, lead)
    }

    labels.paint_gauges(pen, tank, id, lead)
    if id == followed { labels.paint_name(pen, tank, id, lead) }
  }
}
