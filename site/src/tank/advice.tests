import ../life/founders { Founder, genes_of }
import ../playing { well_kept_until }

// Plays three years as a keeper who looks up once a day, and does as the advice says.
fn play_three_years(seed: Int, founder: Founder) -> Tank {
  var tank = Tank(seed, genes_of(founder))
  for _ in 0..144 {
    for _ in 0..60 { tank.pass_tick() }
    follow(edit tank)
  }

  tank
}

test "the advice carries any founder's line through three years" {
  set_time_limit(2m)
  tank = play_three_years(each(1, 2), each(Founder.rapallo, Founder.shirahama, Founder.bocas))
  expect tank.colony.living() > 0 and tank.colony.returns() >= 6
}

test "a thin polyp is to be fed, but not twice, and not just before a hard season" {
  var tank = Tank(1, genes_of(:rapallo))
  expect advise(tank) == :watch_larva
  for _ in 0..120 { tank.pass_tick() }
  expect advise(tank) == :feed_to_bud(0)

  var served = copy tank
  expect served.serve_meal(served.center_of(0))
  expect advise(served) == :enjoy

  for _ in 0..400 { tank.pass_tick() }
  expect advise(tank) == :brace
  for _ in 0..400 { tank.pass_tick() }
  expect advise(tank) == :wait_it_out
}

test "stirring is advised on the last day before a famine, and not before a heatwave" {
  expect advise(well_kept_until(34 * 60 + 59)) == :brace
  expect advise(well_kept_until(35 * 60 + 1)) is :stir(_)
  expect advise(well_kept_until(11 * 60 + 1)) == :brace
}
