// The rules of life count in whole numbers, so that their claims are exact.

pub const ticks_per_day = 60

// Reserves and stress are in hundredths of a percent.
pub const full = 10_000
pub type Level = Int where 0 <= it <= full

// This rounds down, so a meter never shows a threshold as met before it is.
pub fn percent(level: Level) -> Int { level / 100 }

pub fn whole_days(ticks: Int) -> Int { ticks / ticks_per_day }

expect percent(3999) == 39 and percent(4000) == 40
expect whole_days(59) == 0 and whole_days(60) == 1
