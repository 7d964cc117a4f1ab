test "the first year is always the same" (seed: Int) {
  expect List.filled_by(4, season => weather(seed, season)) == [:bloom, :heatwave, :fair, :famine]
}

test "later years differ from sea to sea, and bring every kind of weather" {
  expect Set.of(List.filled_by(20, seed => weather(seed, 5))).size == 2
  expect Set.of(List.filled_by(80, season => weather(1, season))).size == Weather.all.size
}

expect season_at(719) == 0 and season_at(720) == 1
expect days_left_in_season(0) == 12 and days_left_in_season(719) == 1
expect season_name(7) == "Winter" and year_of(7) == 2 and year_of(8) == 3
expect drain(:heatwave, 0) == 8 and drain(:heatwave, 2 * year_ticks) == 14
expect drain(:bloom, 9 * year_ticks) == 0
