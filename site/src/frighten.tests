// The status, the hints and the Frighten button all speak of one thing, so they're tested together.
import test_tabs { css }
import ./life/founders { Founder }
import ./playing { old_tank, open_saved, summary, wait_days }
import ./tank/tank { Tank, drawn_tank }
import ./words/status

const promise = "It would reverse if it were frightened."

fn status_of(tank: Tank, id: Size) -> Str {
  status.describe(tank.colony.animals[id], tank.weather())
}

fn one_press_reverses(take tank: Tank, id: Size) -> Bool {
  tank.stir_round(id)
  for _ in 0..60 { tank.pass_tick() }
  tank.colony.animals[id].stage == :shrinking
}

test "one press reverses Dot in a current that was already made, and Luma in a crowd" {
  (founder, seed, tick, id, percent) =
    each((Founder.rapallo, 0, 7910, 9, 83), (Founder.bocas, 3, 1970, 2, 99))
  tank = old_tank(founder, seed, tick)
  medusa = tank.colony.animals[id]
  expect (medusa.reserves / 100, medusa.stress, status_of(tank, id)) == (percent, 0, promise)
  expect one_press_reverses(tank, id)
}

test "the button and the key each keep the promise on the page" with test_tabs {
  tab = open_saved(old_tank(:rapallo, 0, 7910), followed: 9)
  expect tab.texts(css(".doing")) == [promise] and tab.has_text(css(".hint"), "Frighten Dot")
  if each(true, false) { tab.click("Frighten") } else { tab.press("s") }
  tab.reload()
  tab.click("Resume")
  wait_days(1)
  expect summary(tab).starts_with("Shrinking")
}

test "in the first three years, any medusa with 55% has the promise, and one press keeps it" (
  draw: u32,
) {
  set_time_limit(2m)
  tank = drawn_tank(draw, 3)
  for id, medusa in tank.colony.animals {
    if medusa.reserves < 5500 { continue }
    expect status_of(tank, id) == promise
    expect one_press_reverses(tank, id)
  }
}
