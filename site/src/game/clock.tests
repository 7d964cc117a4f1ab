import test_tabs { wait }
import ../helpers/page { let_go, start_game, tally, wait_days }

with test_tabs

test "time stops while the game is paused or hidden, and triples in a hurry" {
  tab = start_game()
  wait(6s)
  expect tally(tab) == ["2 of 144", "1", "0"]
  tab.click("Pause")
  wait_days(3)
  expect tab.is_visible("Paused")
  tab.click("Resume")
  tab.hide()
  wait(1h)
  tab.show()
  expect tally(tab)[0] == "2 of 144" and not tab.is_visible("Paused")
  tab.click("Hurry")
  wait(5s)
  expect tally(tab)[0] == "8 of 144"
}

test "time stands still behind a dialog" {
  tab = start_game()
  tab.press("?")
  wait_days(2)
  tab.click("Back to the tank")
  tab.click("Start over")
  wait_days(2)
  tab.click("Cancel")
  wait(3s)
  expect tally(tab)[0] == "1 of 144"
}

test "a new line isn't hurried, though the last one was" {
  tab = start_game()
  tab.click("Hurry")
  expect tab.attribute("Hurry", "aria-pressed") == "true"
  let_go(tab)
  tab.click("Release the larva")
  expect tab.attribute("Hurry", "aria-pressed") == "false"
  wait(6s)
  expect tally(tab)[0] == "2 of 144"
}
