import test_tabs { css, wait }
import ./helpers/page { let_go, meals, start_game, tally, tap_first_polyp, wait_days }

with test_tabs

test "a neglected line ends, and another can be begun" {
  set_time_limit(2m)
  tab = start_game()
  tab.click("Hurry")
  wait_days(12)
  expect tab.is_visible("Nori has died.")
  wait_days(2)
  expect tab.texts(css(".ending p")) == [
    "It lasted 33 days, with 1 life and 0 returns to youth.",
    "0 medusae went to sea, for 0 points.",
  ]
  let_go(tab, button: "Begin again")
  tab.click("Release the larva")
  wait(3s)
  expect tally(tab) == ["1 of 144", "1", "0"]
}

test "one meal raises three swimmers, and the heatwave makes them all young again" {
  set_time_limit(2m)
  tab = start_game()
  wait(6s)
  tap_first_polyp(tab)
  expect meals(tab) == "2 meals"
  wait_days(8)
  expect tally(tab) == ["10 of 144", "3", "0"]
  wait_days(10)
  expect tally(tab) == ["20 of 144", "3", "3"]
}

test "random clicks and keys break nothing" {
  set_time_limit(2m)
  start_game().run_random_steps(40)
}
