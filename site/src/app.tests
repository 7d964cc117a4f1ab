import test_tabs { css, wait }
import ./playing { color_in_tank, start_game, tally, wait_days }

with test_tabs

test "the water is green in the bloom, and red in the heatwave" {
  tab = start_game()
  wait_days(1)
  bloom = color_in_tank(tab, 300.0, 50.0)
  expect bloom.g > bloom.r + 40
  wait_days(13)
  heatwave = color_in_tank(tab, 300.0, 50.0)
  expect heatwave.r > heatwave.g + 40
}

test "time stops while the game is paused or hidden, and triples in a hurry" {
  tab = start_game()
  wait(6s)
  expect tally(tab) == ["2 of 144", "1", "0"]
  tab.click("Pause")
  wait_days(3)
  expect tab.is_visible("Paused")
  tab.click("Resume")
  tab.hide()
  wait(1h)
  tab.show()
  expect tally(tab)[0] == "2 of 144" and not tab.is_visible("Paused")
  tab.click("Hurry")
  wait(5s)
  expect tally(tab)[0] == "8 of 144"
}

test "a neglected line ends, and another can be begun" {
  tab = start_game()
  tab.click("Hurry")
  wait_days(14)
  expect tab.texts(css(".ending p")) == ["It lasted 33 days, with 1 life and 0 returns to youth."]
  tab.click("Begin again")
  tab.click("Release the larva")
  wait(3s)
  expect tally(tab) == ["1 of 144", "1", "0"]
}
