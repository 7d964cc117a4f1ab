// The sea that feeds the tank. Its seasons follow from a seed, so they can be forecast exactly.
import random
import ../life/animal { Worry }
import ../life/units { Level, ticks_per_day }

pub const days_per_season = 12
pub const season_ticks = days_per_season * ticks_per_day
pub const year_ticks = 4 * season_ticks

// `plankton` is how many specks drift in each day. `strain` and `drain` are what each tick of the
// first year adds to a swimmer's stress and takes from its reserves.
pub table Weather | label: Str | phrase: Str | plankton: Int | strain: Int | drain: Int
    | worry: Worry {
  bloom    | "Bloom"     | "the bloom"       | 22 | 0  | 0 | :hunger
  fair     | "Fair seas" | "the fair seas"   | 15 | 0  | 0 | :hunger
  slugs    | "Sea slugs" | "the slug season" | 17 | 0  | 0 | :hunger
  heatwave | "Heatwave"  | "the heatwave"    | 2  | 58 | 8 | :heat
  storm    | "Storms"    | "the storms"      | 3  | 46 | 6 | :storm
  freeze   | "Freeze"    | "the freeze"      | 0  | 38 | 2 | :cold
  famine   | "Famine"    | "the famine"      | 0  | 0  | 6 | :hunger
}

pub fn Weather.is_hard(self) -> Bool { self is :heatwave | :storm | :freeze | :famine }

// Seasons are numbered from 0, which is the first spring.
pub fn season_at(tick: Size) -> Size { tick / season_ticks }

pub fn season_name(season: Size) -> Str {
  match season % 4 {
    0 => "Spring"
    1 => "Summer"
    2 => "Autumn"
    else => "Winter"
  }
}

pub fn year_of(season: Size) -> Int { season / 4 + 1 }

// Counts a day that has begun, so it's never 0.
pub fn days_left_in_season(tick: Size) -> Int {
  (season_ticks - tick % season_ticks).ceil_div(ticks_per_day)
}

// From 0 as a season starts to 1 as it ends.
pub fn season_progress(tick: Size) -> F64 { F64(tick % season_ticks) / F64(season_ticks) }

// The slug comes then in every sea, so that no game of three years goes without it.
const second_autumn = 6

pub fn weather(seed: Int, season: Size) -> Weather {
  // There's always a mild season in which to recover between two hard ones.
  claim result.is_hard() == (season % 2 == 1)

  // The first year is the same for everyone, and teaches one thing at a time.
  var rng = random.stream(seed, season)
  is_unusual = season >= 4 and rng.below(5) < 3
  match season % 4 {
    0 => :bloom
    1 => if is_unusual { :storm } else { :heatwave }
    2 => if is_unusual or season == second_autumn { :slugs } else { :fair }
    else => if is_unusual { :freeze } else { :famine }
  }
}

// Each year's hard seasons cost a swimmer more than the last's.
pub fn drain(weather: Weather, tick: Size) -> Level {
  if weather.is_hard() { min(weather.drain + 3 * (tick / year_ticks), 100) } else { 0 }
}
