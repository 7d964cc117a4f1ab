import ./tank { at_the_surface, three_medusae, with_empty_pantry }
import ../helpers/tanks { varied_sea, well_kept_until }
import ../life/founders { Founder, genes_of }
import ../life/units { Level }

test "the advice carries any founder's line through three years" {
  set_time_limit(2m)
  tank = well_kept_until(
    144 * 60,
    founder: each(Founder.rapallo, Founder.shirahama, Founder.bocas),
    seed: each(1, 2, varied_sea),
  )
  expect tank.colony.living() > 0 and tank.colony.returns() >= 6
}

test "a thin polyp is to be fed, but not twice, and not just before a hard season" {
  var tank = Tank(1, genes_of(:rapallo))
  expect advise(tank) == :watch_larva
  for _ in 0..120 { tank.pass_tick() }
  expect advise(tank) == :feed_to_bud(0)

  var served = copy tank
  expect served.serve_meal(served.center_of(0))
  expect advise(served) == :enjoy

  for _ in 0..400 { tank.pass_tick() }
  expect advise(tank) == :brace
  for _ in 0..400 { tank.pass_tick() }
  expect advise(tank) == :wait_it_out
}

test "stirring is advised on the last day before a famine, and not before a heatwave" {
  expect advise(well_kept_until(34 * 60 + 59)) == :send(1)
  expect advise(well_kept_until(35 * 60 + 1)) is :stir(_)
  expect advise(well_kept_until(11 * 60 + 1)) == :brace
}

test "the most urgent need comes first, and the dead have none" {
  (bloom, heatwave, famine) = (402, 800, 2200)
  expect advise(three_medusae([699, 3999, 5500], tick: famine)) == :stir(2)
  expect advise(three_medusae([699, 3999, 4000], tick: famine)) == :feed_to_stir(2)
  expect advise(three_medusae([0, 3999, 699], tick: famine)) == :feed_to_reverse(1)
  expect advise(three_medusae([3999, 4000, 5000], tick: heatwave)) == :stir(2)
  expect advise(three_medusae([3999, 4000, 4000], tick: heatwave)) == :feed_to_stir(1)
  expect advise(three_medusae([9000, 0, 3999], tick: heatwave)) == :feed_to_reverse(2)
  expect advise(three_medusae([9000, 0, 9000], tick: heatwave)) == :wait_it_out
  expect advise(three_medusae([700, 0, 699], tick: bloom)) == :feed_starving(2)
  expect advise(three_medusae([700, 0, 3999], tick: bloom)) == :enjoy
}

test "feeding isn't advised when the pantry is empty" {
  var tank = three_medusae([699, 699, 699], tick: 800)
  for _ in 0..3 {
    expect advise(tank) == :feed_to_reverse(0)
    expect tank.serve_meal(tank.center_of(2))
  }

  expect advise(tank) == :wait_it_out
}

test "a medusa that's too near 40% to stir is fed in its turn, and then passed over" {
  var tank = three_medusae([4300, 9000, 3000], tick: each(2101, 2200))
  expect advise(tank) == :feed_to_stir(0)
  expect advise(with_empty_pantry(tank)) == :stir(1)
  follow(edit tank)
  expect tank.meals == 2 and advise(tank) == :stir(1)
}

// The first heatwave costs these medusae 20 a tick, and takes 146 ticks to frighten them.
fn advice_in_heat(reserves: Level, tick: Int) -> Advice {
  advise(with_empty_pantry(three_medusae([0, reserves, 0], tick: tick)))
}

test advice_in_heat {
  6920, 800  => :wait_it_out
  6919, 800  => :stir(1)
  4560, 800  => :stir(1)
  4559, 800  => :wait_it_out
  // The season ends 40 ticks later.
  4800, 1400 => :wait_it_out
  4799, 1400 => :stir(1)
}

fn advice_at(tick: Size, medusae: [(Int, Level)]) -> Advice {
  advise(at_the_surface(medusae, tick: tick))
}

// The second spring's tide is high from tick 3360 until the hard season begins, on tick 3600. The
// first autumn's is followed by a famine, on tick 2160.
test advice_at {
  3360, [(1, 9000), (2, 9000), (3, 5999), (2, 9900), (0, 9000)] => :send(1)
  3599, [(1, 9000), (2, 9000), (3, 6000), (2, 9900), (0, 9000)] => :send(2)
  3359, [(1, 9000), (2, 9000), (3, 6000), (2, 9900), (0, 9000)] => :brace
  3360, [(1, 9000), (2, 9000), (3, 6000), (2, 9900), (0, 0)]    => :brace
  3360, [(0, 9000), (0, 9000), (3, 5999), (0, 9900), (0, 9000)] => :brace
  3360, [(1, 9000), (2, 9000), (3, 6000), (2, 9900), (0, 699)]  => :feed_starving(4)
  2099, [(1, 9000), (2, 9000), (3, 6000), (2, 9900), (0, 9000)] => :send(2)
  2099, [(1, 9000), (2, 9000), (3, 6000), (2, 9900), (0, 0)]    => :brace
  2100, [(1, 9000), (2, 9000), (3, 6000), (2, 9900), (0, 9000)] => :stir(0)
}
