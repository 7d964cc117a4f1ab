// The colony that's on show while the player chooses a founder. It keeps itself by the hints, and
// is never saved.
import ../life/founders { Founder, genes_of }
import ../life/units { ticks_per_day }
import ../tank/advice
import ../tank/score { goal_ticks }
import ../tank/tank { Tank }

// It's a few days old, so that there's something to see.
pub fn start(founder: Founder) -> Tank {
  var sample = Tank(1, genes_of(founder))
  for _ in 0..4 * ticks_per_day + 30 { pass_tick(edit sample, founder) }
  sample
}

// It starts again after three years.
pub fn pass_tick(edit sample: Tank, founder: Founder) {
  sample.pass_tick()
  if sample.tick() % ticks_per_day == 0 { advice.obey(edit sample) }
  if sample.tick() == goal_ticks { sample = start(founder) }
}
