import test_tabs { css, wait }
import ./helpers/page { let_go, open_saved, tally, wait_days }
import ./helpers/tanks { old_tank, well_kept_until }

with test_tabs

test "three years win the game, which can then go on" {
  set_time_limit(2m)
  kept = well_kept_until(goal_ticks - 30)
  tab = open_saved(kept)
  tab.click("Resume")
  wait_days(2)
  expect tab.is_visible("Three years on, and still young") and tally(tab)[0] == "144 of 144"
  expect tab.has_text(css(".ending"), "with {tally(tab)[1]} living, after {kept.bodies.size} lives")
  tab.click("Keep going")
  wait(3s)
  expect tally(tab)[0] == "145" and tab.count(css(".ending")) == 0
}

test "declining to start over keeps the save" {
  tab = open_saved(well_kept_until(600))
  tab.click("Start over")
  tab.click("Cancel")
  tab.reload()
  expect tally(tab) == ["10 of 144", "3", "0"]
}

test "Bocas is picked when a Bocas line that was loaded is let go, until another is" {
  tab = open_saved(old_tank(:bocas, 3, 1970))
  let_go(tab)
  expect tab.is_checked("Bocas")
  tab.click("Shirahama")
  tab.hide()
  tab.show()
  wait(1s)
  expect tab.is_checked("Shirahama")
}
