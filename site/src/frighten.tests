// The status, the hints and the Frighten button all speak of one thing, so they're tested together.
import random
import test_tabs { css }
import ./helpers/page { open_saved, summary, wait_days }
import ./helpers/tanks { hint_of, miso, nell, old_tank, pearl, status_of }
import ./life/founders { Founder }
import ./tank/advice { advise }
import ./tank/sea
import ./tank/tank {
  Tank, drawn_tank, reversed_by_presses, three_medusae, with_empty_pantry, worn_down_unfed,
}
import ./words/names { name_of }

const promise = "It would reverse if it were frightened."
const warning = "It may be too thin by the time a fright takes hold."

fn one_press_reverses(take tank: Tank, id: Size) -> Bool {
  tank.stir_round(id)
  for _ in 0..60 { tank.pass_tick() }
  tank.colony.animals[id].stage == :shrinking
}

test "one press reverses Dot in a current that was already made, and Luma in a crowd" {
  (founder, seed, tick, id, percent) =
    each((Founder.rapallo, 0, 7910, 9, 83), (Founder.bocas, 3, 1970, 2, 99))
  tank = old_tank(founder, seed, tick)
  medusa = tank.colony.animals[id]
  expect (medusa.reserves / 100, medusa.stress, status_of(tank, id)) == (percent, 0, promise)
  expect one_press_reverses(tank, id)
}

test "the button and the key each keep the promise on the page" with test_tabs {
  tab = open_saved(old_tank(:rapallo, 0, 7910), followed: 9)
  expect tab.texts(css(".doing")) == [promise] and tab.has_text(css(".hint"), "Frighten Dot")
  if each(true, false) { tab.click("Frighten") } else { tab.press("s") }
  tab.reload()
  tab.click("Resume")
  wait_days(1)
  expect summary(tab).starts_with("Shrinking")
}

test "in the first three years, any medusa with 55% has the promise, and one press keeps it" (
  draw: u32,
) {
  set_time_limit(2m)
  tank = drawn_tank(draw, 3)
  for id, medusa in tank.colony.animals {
    if medusa.reserves < 5500 { continue }
    expect status_of(tank, id) == promise
    expect one_press_reverses(tank, id)
  }
}

test "Miso is too near 40% for the promise, until it has had the meal that the hint advises" {
  var tank = old_tank(:rapallo, 1, 2370)
  expect (tank.colony.animals[miso].reserves / 100, tank.meals) == (44, 5)
  expect status_of(tank, miso) == warning
  expect hint_of(tank)
    == "Miso is nearly too thin to finish a reversal. A meal would give it some to spare."
  expect tank.feed(miso)
  for _ in 0..30 { tank.pass_tick() }
  expect status_of(tank, miso) == promise and one_press_reverses(tank, miso)
}

test "with an empty pantry, Miso can still be frightened, but no hint says to" with test_tabs {
  tab = open_saved(with_empty_pantry(old_tank(:rapallo, 1, 2370)), followed: miso)
  expect tab.texts(css(".doing")) == [warning] and tab.is_enabled("Frighten")
  expect tab.texts(css(".hint p"))
    == ["Polyps burn almost nothing, and won't bud until the sea is mild again."]
}

// The drain stops growing in year 34.
test "in any year, one press keeps any promise, and no hint says to frighten without one" (
  draw: u32,
) {
  set_time_limit(2m)
  tank = drawn_tank(draw, if draw % 2 == 0 { 3 } else { 40 })
  for id, medusa in tank.colony.animals {
    if status_of(tank, id) == promise {
      expect one_press_reverses(tank, id)
    } else {
      expect (status_of(tank, id) == warning) == (medusa.reserves >= 4000)
      expect not hint_of(tank).lower_ascii().contains("frighten {name_of(id).lower_ascii()}")
    }
  }
}

test "in a freeze, the hint says to frighten a full medusa that the cold would reverse too late" {
  var tank = old_tank(:bocas, 1, 5050)
  expect (tank.weather(), tank.meals, tank.colony.animals[nell].reserves / 100) == (:freeze, 0, 82)
  expect hint_of(tank)
    == "In this cold, a medusa can get too thin to reverse before it panics. Frighten Pearl while it has the reserves."
  expect status_of(tank, pearl) == promise and one_press_reverses(tank, nell)
}

test "no hint says to frighten medusae that the first heatwave will reverse in time" {
  var tank = old_tank(:rapallo, 2, 720)
  while tank.weather() == :heatwave {
    expect not hint_of(tank).lower_ascii().contains("frighten")
    tank.pass_tick()
  }

  expect tank.tick() == 1440 and tank.colony.animals.map(it => it.stage) == [:polyp, :polyp, :polyp]
}

test "in heat, cold and storms, the hints name each medusa that needs a fright, and no other" (
  draw: u32,
) {
  set_time_limit(2m)
  var next_draw = Int(draw), tank = drawn_tank(draw, 3)
  while tank.weather() is not :heatwave | :freeze | :storm {
    next_draw += 1 << 32
    tank = drawn_tank(next_draw, if draw % 4 == 0 { 40 } else { 3 })
  }

  worn_down = worn_down_unfed(tank)
  in_need = tank.living_ids().filter(id => worn_down.has(id) and status_of(tank, id) == promise)
  for id in in_need {
    expect hint_of(tank).contains("Frighten {name_of(id)} ")
    expect hint_of(tank).starts_with(match tank.weather() {
      :heatwave => "In this heat,"
      :storm => "In these storms,"
      else => "In this cold,"
    })

    tank.stir_round(id)
  }

  expect not hint_of(tank).contains("Frighten")
  still_worn_down = worn_down_unfed(tank)
  expect not in_need.any(id => still_worn_down.has(id))
}

test "before a famine, the hint moves on with each press in a pause, and all four reverse"
    with test_tabs {
  tab = open_saved(old_tank(:rapallo, 0, 7910))
  names = ["Dot", "Juno", "Zell", "Nori 2"]
  for name in names {
    expect tab.has_text(css(".hint p"), "Frighten {name} while it has the reserves.")
    tab.click("Find {name}")
    tab.click("Frighten")
  }

  expect tab.texts(css(".hint p"))[0].starts_with("Famine in 1 day.")
  tab.click("Resume")
  wait_days(1)
  tab.click("Pause")
  for name in names {
    tab.click("Follow {name}")
    expect summary(tab).starts_with("Shrinking")
  }
}

// The promise counts on 28 ticks, all with the famine's drain, and so asks for 45.04%. With old age
// to help, this fright takes 25, and only the last 5 have that drain. So 43.3% will do.
test "once a medusa with only the warning is pressed, it's to be fed just if the fright may fail" {
  (reserves, is_enough) = each((4330, true), (4329, false))
  var tank = three_medusae([reserves, 3000, 3000], tick: 2140)
  expect status_of(tank, 0) == warning and advise(tank) == :feed_to_stir(0)
  tank.stir_round(0)
  expect reversed_by_presses(tank).has(0) == is_enough
  expect advise(tank) == if is_enough { :brace } else { :feed_to_stir(0) }
}

// A famine is here, or a day away.
fn is_famine_near(tank: Tank) -> Bool {
  [tank.tick(), tank.tick() + 60].any(tick => sea.weather(tank.seed, tick / 720) == :famine)
}

test "in any weather, no hint names a medusa that a press is sure to reverse, and in a famine none other is missed" (
  draw: u32,
) {
  set_time_limit(2m)
  var rng = random.new(draw), tank = drawn_tank(draw, 3)
  while draw % 4 != 0 and not is_famine_near(tank) {
    tank = drawn_tank(rng.below(1 << 32), if draw % 4 == 1 { 40 } else { 3 })
  }

  for _ in 0..12 {
    tank.stir_round(advise(tank).subject() else rng.below(tank.bodies.size))
    if rng.chance(0.3) {
      for _ in 0..rng.below(20) { tank.pass_tick() }
    }

    (tip, reversed) = (advise(tank), reversed_by_presses(tank))
    expect not reversed.has(tip.subject() else tank.bodies.size)
    is_any_left =
      tank.living_ids().any(id => status_of(tank, id) == promise and not reversed.has(id))
    if is_famine_near(tank) and is_any_left { expect tip is :stir(_) | :feed_to_stir(_) }
  }
}

test "on the narrowest phone, the buttons stay put as the promise turns to the warning"
    with test_tabs {
  tab = open_saved(three_medusae([9000, 4100, 9000]))
  tab.resize(320, 900)
  before = tab.bounding_box(css(".care"))
  expect tab.texts(css(".doing")) == [promise]
  tab.click("Follow the next animal")
  expect tab.texts(css(".doing")) == [warning] and tab.bounding_box(css(".care")) == before
}
