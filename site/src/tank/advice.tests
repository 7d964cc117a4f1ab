import random
import ./tank { at_the_surface, drawn_tank, reversed_by_presses, three_medusae, with_empty_pantry }
import ../helpers/tanks { promise, varied_sea, warning, well_kept_until }
import ../life/founders { Founder, genes_of }
import ../life/units { Level }
import ../words/status

test "the advice carries any founder's line through three years" {
  set_time_limit(2m)
  tank = well_kept_until(
    144 * 60,
    founder: each(Founder.rapallo, Founder.shirahama, Founder.bocas),
    seed: each(1, 2, varied_sea),
  )
  expect tank.colony.living() > 0 and tank.colony.returns() >= 6
}

test "a thin polyp is to be fed, but not twice, and not just before a hard season" {
  var tank = Tank(1, genes_of(:rapallo))
  expect advise(tank) == :watch_larva
  for _ in 0..120 { tank.pass_tick() }
  expect advise(tank) == :feed(0, :to_bud)

  var served = copy tank
  expect served.serve_meal(served.center_of(0))
  expect advise(served) == :enjoy

  for _ in 0..400 { tank.pass_tick() }
  expect advise(tank) == :brace
  for _ in 0..400 { tank.pass_tick() }
  expect advise(tank) == :wait_it_out
}

test "a fright is advised on the last day before a famine, and not before a heatwave" {
  expect advise(well_kept_until(34 * 60 + 59)) == :send(1)
  expect advise(well_kept_until(35 * 60 + 1)) is :frighten(_)
  expect advise(well_kept_until(11 * 60 + 1)) == :brace
}

test "the most urgent need comes first, and the dead have none" {
  (bloom, heatwave, famine) = (402, 800, 2200)
  expect advise(three_medusae([699, 3999, 5500], tick: famine)) == :frighten(2)
  expect advise(three_medusae([699, 3999, 4000], tick: famine)) == :feed(2, :to_afford_a_fright)
  expect advise(three_medusae([0, 3999, 699], tick: famine)) == :feed(1, :to_reverse)
  expect advise(three_medusae([3999, 4000, 5000], tick: heatwave)) == :frighten(2)
  expect advise(three_medusae([3999, 4000, 4000], tick: heatwave)) == :feed(1, :to_afford_a_fright)
  expect advise(three_medusae([9000, 0, 3999], tick: heatwave)) == :feed(2, :to_reverse)
  expect advise(three_medusae([9000, 0, 9000], tick: heatwave)) == :wait_it_out
  expect advise(three_medusae([700, 0, 699], tick: bloom)) == :feed(2, :to_survive)
  expect advise(three_medusae([700, 0, 3999], tick: bloom)) == :enjoy
}

test "feeding isn't advised when the pantry is empty" {
  var tank = three_medusae([699, 699, 699], tick: 800)
  for _ in 0..3 {
    expect advise(tank) == :feed(0, :to_reverse)
    expect tank.serve_meal(tank.center_of(2))
  }

  expect advise(tank) == :wait_it_out
}

test "a medusa that's too near 40% to frighten is fed in its turn, and then passed over" {
  var tank = three_medusae([4300, 9000, 3000], tick: each(2101, 2200))
  expect advise(tank) == :feed(0, :to_afford_a_fright)
  expect advise(with_empty_pantry(tank)) == :frighten(1)
  obey(edit tank)
  expect tank.meals == 2 and advise(tank) == :frighten(1)
}

// The first heatwave costs these medusae 20 a tick, and takes 146 ticks to frighten them.
fn advice_in_heat(reserves: Level, tick: Int) -> Advice {
  advise(with_empty_pantry(three_medusae([0, reserves, 0], tick: tick)))
}

test advice_in_heat {
  6920, 800  => :wait_it_out
  6919, 800  => :frighten(1)
  4560, 800  => :frighten(1)
  4559, 800  => :wait_it_out
  // The season ends 40 ticks later.
  4800, 1400 => :wait_it_out
  4799, 1400 => :frighten(1)
}

fn advice_at(tick: Size, medusae: [(Int, Level)]) -> Advice {
  advise(at_the_surface(medusae, tick: tick))
}

// The second spring's tide is high from tick 3360 until the hard season begins, on tick 3600. The
// first autumn's is followed by a famine, on tick 2160.
test advice_at {
  3360, [(1, 9000), (2, 9000), (3, 5999), (2, 9900), (0, 9000)] => :send(1)
  3599, [(1, 9000), (2, 9000), (3, 6000), (2, 9900), (0, 9000)] => :send(2)
  3359, [(1, 9000), (2, 9000), (3, 6000), (2, 9900), (0, 9000)] => :brace
  3360, [(1, 9000), (2, 9000), (3, 6000), (2, 9900), (0, 0)]    => :brace
  3360, [(0, 9000), (0, 9000), (3, 5999), (0, 9900), (0, 9000)] => :brace
  3360, [(1, 9000), (2, 9000), (3, 6000), (2, 9900), (0, 699)]  => :feed(4, :to_survive)
  2099, [(1, 9000), (2, 9000), (3, 6000), (2, 9900), (0, 9000)] => :send(2)
  2099, [(1, 9000), (2, 9000), (3, 6000), (2, 9900), (0, 0)]    => :brace
  2100, [(1, 9000), (2, 9000), (3, 6000), (2, 9900), (0, 9000)] => :frighten(0)
}

// The promise counts on 28 ticks, all with the famine's drain, and so asks for 45.04%. With old age
// to help, this fright takes 25, and only the last 5 have that drain. So 43.3% will do.
test "once a medusa with only the warning is pressed, it's to be fed just if the fright may fail" {
  (reserves, is_enough) = each((4330, true), (4329, false))
  var tank = three_medusae([reserves, 3000, 3000], tick: 2140)
  expect status.describe(tank, 0) == warning and advise(tank) == :feed(0, :to_afford_a_fright)
  tank.frighten(0)
  expect reversed_by_presses(tank).has(0) == is_enough
  expect advise(tank) == if is_enough { :brace } else { :feed(0, :to_afford_a_fright) }
}

// A famine is here, or a day away.
fn is_famine_near(tank: Tank) -> Bool {
  [tank.tick(), tank.tick() + 60].any(tick => sea.weather(tank.seed, tick / 720) == :famine)
}

test "in any weather, no hint names a medusa that a press is sure to reverse, and in a famine none other is missed" (
  draw: u32,
) {
  set_time_limit(2m)
  var rng = random.new(draw), tank = drawn_tank(draw, 3)
  while draw % 4 != 0 and not is_famine_near(tank) {
    tank = drawn_tank(rng.below(1 << 32), if draw % 4 == 1 { 40 } else { 3 })
  }

  for _ in 0..12 {
    tank.frighten(advise(tank).subject() else rng.below(tank.bodies.size))
    if rng.chance(0.3) {
      for _ in 0..rng.below(20) { tank.pass_tick() }
    }

    (tip, reversed) = (advise(tank), reversed_by_presses(tank))
    expect not reversed.has(tip.subject() else tank.bodies.size)
    is_any_left =
      tank.living_ids().any(id => status.describe(tank, id) == promise and not reversed.has(id))
    if is_famine_near(tank) and is_any_left {
      expect tip is :frighten(_) | :feed(_, :to_afford_a_fright)
    }
  }
}
