// The high tides, on which a medusa can ride out to sea.
import ./sea { season_ticks }
import ../life/units { ticks_per_day }

const high_ticks = 4 * ticks_per_day

// A tide comes at the end of every second season, starting with the first spring.
const period = 2 * season_ticks
const first_rise = season_ticks - high_ticks

pub fn is_high(tick: Size) -> Bool {
  // It's the last four days of every spring and autumn.
  claim result == ((tick / 720) % 4 is 0 | 2 and tick % 720 >= 480)

  first_rise <= tick % period < season_ticks
}

// Counts a day that has begun, so it's never 0. At high tide, it's to the one after.
pub fn days_until_next(tick: Size) -> Int {
  (period - (tick - first_rise).floor_mod(period)).ceil_div(ticks_per_day)
}
