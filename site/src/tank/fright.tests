import ./tank { Tank, drawn_tank }
import ../helpers/tanks { hint_of, miso, nell, old_tank, pearl, promise, warning }
import ../life/founders { Founder }
import ../words/names { name_of }
import ../words/status

fn one_press_reverses(take tank: Tank, id: Size) -> Bool {
  tank.frighten(id)
  for _ in 0..60 { tank.pass_tick() }
  tank.colony.animals[id].stage == :shrinking
}

test "one press reverses Dot in a current that was already made, and Luma in a crowd" {
  (founder, seed, tick, id, percent) =
    each((Founder.rapallo, 0, 7910, 9, 83), (Founder.bocas, 3, 1970, 2, 99))
  tank = old_tank(founder, seed, tick)
  medusa = tank.colony.animals[id]
  expect (medusa.reserves / 100, medusa.stress, status.describe(tank, id)) == (percent, 0, promise)
  expect one_press_reverses(tank, id)
}

test "in the first three years, any medusa with 55% has the promise, and one press keeps it" (
  draw: u32,
) {
  set_time_limit(2m)
  tank = drawn_tank(draw, 3)
  for id, medusa in tank.colony.animals {
    if medusa.reserves < 5500 { continue }
    expect status.describe(tank, id) == promise
    expect one_press_reverses(tank, id)
  }
}

test "Miso is too near 40% for the promise, until it has had the meal that the hint advises" {
  var tank = old_tank(:rapallo, 1, 2370)
  expect (tank.colony.animals[miso].reserves / 100, tank.meals) == (44, 5)
  expect status.describe(tank, miso) == warning
  expect hint_of(tank)
    == "Miso is nearly too thin to finish a reversal. A meal would give it some to spare."
  expect tank.feed(miso)
  for _ in 0..30 { tank.pass_tick() }
  expect status.describe(tank, miso) == promise and one_press_reverses(tank, miso)
}

// The drain stops growing in year 34.
test "in any year, one press keeps any promise, and no hint says to frighten without one" (
  draw: u32,
) {
  set_time_limit(2m)
  tank = drawn_tank(draw, if draw % 2 == 0 { 3 } else { 40 })
  for id, medusa in tank.colony.animals {
    if status.describe(tank, id) == promise {
      expect one_press_reverses(tank, id)
    } else {
      expect (status.describe(tank, id) == warning) == (medusa.reserves >= 4000)
      expect not hint_of(tank).lower_ascii().contains("frighten {name_of(id).lower_ascii()}")
    }
  }
}

test "in a freeze, the hint says to frighten a full medusa that the cold would reverse too late" {
  var tank = old_tank(:bocas, 1, 5050)
  expect (tank.weather(), tank.meals, tank.colony.animals[nell].reserves / 100) == (:freeze, 0, 82)
  expect hint_of(tank)
    == "In this cold, a medusa can get too thin to reverse before it panics. Frighten Pearl while it has the reserves."
  expect status.describe(tank, pearl) == promise and one_press_reverses(tank, nell)
}
