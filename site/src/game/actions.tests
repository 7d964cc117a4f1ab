import test_tabs { css, wait }
import ../helpers/page { meals, open_saved, summary, wait_days }
import ../helpers/tanks { well_kept_until }
import ../tank/tank { three_medusae }

with test_tabs

test "a meal and a fright while the game is paused take effect once it's resumed" {
  tab = open_saved(three_medusae([3500, 9988, 9988]))
  expect tab.is_visible("Paused") and tab.is_visible("Too thin to reverse if trouble comes.")
  tab.click("Feed Nori")
  tab.click("Frighten")
  wait(1s)
  expect meals(tab) == "2 meals" and tab.is_visible("Reserves 35%") and tab.is_visible("Stress 0%")
  tab.click("Resume")
  wait_days(1)
  expect summary(tab) == "Shrinking, 7 days old, the founder"
}

test "the keys and the buttons can't tend a colony whose game is over" {
  set_time_limit(2m)

  // A meal hatches on the last tick, and the keeper gets no turn to spend it.
  var kept = well_kept_until(goal_ticks - 1)
  kept.pass_tick()
  expect kept.meals > 0
  tab = open_saved(kept, followed: kept.living_ids()[0])
  before = tab.screen()
  for key in ["f", "s", "p", "h"] { tab.press(key) }
  wait_days(1)
  expect tab.screen() == before and tab.is_disabled(css(".care .primary"))
}
