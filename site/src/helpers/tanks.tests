// Helpers that get a tank by playing or by opening an old save, and that read one. Those that put
// one together by hand need its private fields, so they're in tank/tank.tests.
import json
import ../life/founders { Founder, genes_of }
import ../tank/advice
import ../tank/tank { Tank }

// This seed's first three years have every kind of weather. Seas 1 and 2 have no storms.
pub const varied_sea = 0

pub fn left_alone_until(tick: Int, take kept: Tank) -> Tank {
  while kept.tick() < tick { kept.pass_tick() }
  kept
}

pub fn new_line_at(tick: Int) -> Tank { left_alone_until(tick, Tank(0, genes_of(:rapallo))) }

// A colony whose keeper has followed the advice once a day.
pub fn well_kept_until(tick: Int, founder: Founder = :rapallo, seed: Int = 2) -> Tank {
  var kept = Tank(seed, genes_of(founder))
  while kept.tick() < tick {
    kept.pass_tick()
    if kept.tick() % 60 == 0 { advice.follow(edit kept) }
  }

  kept
}

// What `well_kept_until` gave under earlier hints and an earlier fright, in the form that the page
// saved then. Don't make these again, since they also show that old saves still open.
pub const old_tanks: [(Str, Str)] = embed "../old_tanks/"

pub fn old_tank(founder: Founder, seed: Int, tick: Int) -> Tank {
  file = "{founder.name}-sea-{seed}-tick-{tick}.json"
  json.decode<Tank>(
    old_tanks.first_where(((name, _)) => name == file)?.1 else panic("no such tank")
  )
}
