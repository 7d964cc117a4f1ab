// Helpers that get a tank by playing or by opening an old save, and that read one. Those that put
// one together by hand need its private fields, so they're in tank/tank.tests.
import json
import ../life/founders { Founder, genes_of }
import ../tank/advice { advise }
import ../tank/space { Vector }
import ../tank/tank { Tank, with_one_at_sea }
import ../words/hints

// An animal's name goes by its id, in every colony.
pub const nori = 0
pub const pip = 1
pub const luma = 2
pub const miso = 5
pub const kai = 8
pub const dot = 9
pub const pearl = 14
pub const nell = 18
pub const cove = 24
pub const tavi = 29

// This seed's first three years have every kind of weather. Seas 1 and 2 have no storms.
pub const varied_sea = 0

pub fn left_alone_until(tick: Int, take kept: Tank) -> Tank {
  while kept.tick() < tick { kept.pass_tick() }
  kept
}

pub fn new_line_at(tick: Int) -> Tank { left_alone_until(tick, Tank(0, genes_of(:rapallo))) }

// The keeper does as the hint says once a day.
pub fn kept_by_hints_until(tick: Int, take kept: Tank) -> Tank {
  while kept.tick() < tick {
    kept.pass_tick()
    if kept.tick() % 60 == 0 { advice.obey(edit kept) }
  }

  kept
}

pub fn well_kept_until(tick: Int, founder: Founder = :rapallo, seed: Int = 2) -> Tank {
  kept_by_hints_until(tick, Tank(seed, genes_of(founder)))
}

// What `well_kept_until` gave under earlier hints and an earlier fright, in the form that the page
// saved then. Don't make these again, since they also show that old saves still open.
pub const old_tanks: [(Str, Str)] = embed "../old_tanks/"

pub fn old_tank(founder: Founder, seed: Int, tick: Int) -> Tank {
  file = "{founder.name}-sea-{seed}-tick-{tick}.json"
  json.decode<Tank>(
    old_tanks.first_where(((name, _)) => name == file)?.1 else panic("no such tank")
  )
}

pub fn with_luma_at_sea() -> Tank { with_one_at_sea(old_tank(:bocas, 3, 1970), luma) }

// The same as Shift and Up.
pub fn lift(edit tank: Tank, id: Size) {
  x = tank.center_of(id).x
  _ = tank.stroke(Vector(x, space.floor_y), Vector(x, space.surface_y))
}

// What a medusa with 40% may say of a fright.
pub const promise = "It would reverse if it were frightened."
pub const warning = "It may be too thin by the time a fright takes hold."

pub fn hint_of(tank: Tank) -> Text { hints.hint(advise(tank), tank) }
