import test_tabs { wait }
import ./playing { meals, start_game, start_with_swimmers, summary, tally, wait_days }

with test_tabs

test "the keys follow an animal, frighten it and pause the game" {
  set_time_limit(2m)
  tab = start_with_swimmers()
  tab.press("n")
  tab.press("s")
  wait_days(1)
  tab.press("p")
  wait_days(3)
  expect summary(tab).starts_with("Shrinking") and tab.is_visible("The life of Pip")
}

test "a key that's held serves one meal" {
  tab = start_game()
  tab.key_down("f")
  tab.key_repeat("f")
  tab.key_up("f")
  expect meals(tab) == "2 meals"
}

test "time stands still behind a dialog" {
  tab = start_game()
  tab.press("?")
  wait_days(2)
  tab.click("Back to the tank")
  tab.click("Start over")
  wait_days(2)
  tab.click("Cancel")
  wait(3s)
  expect tally(tab)[0] == "1 of 144"
}

test "starting over leaves nothing behind, whatever keys are pressed meanwhile" {
  set_time_limit(2m)
  tab = start_with_swimmers()
  tab.click("Hurry")
  tab.click("Start over")
  tab.click("Let it go")
  expect not (tab.stored(:local, "colony") else "").contains("medusa")
  for key in ["n", "p", "h", "f", "s"] { tab.press(key) }
  tab.click("Release the larva")
  wait(3s)
  expect summary(tab) == "Larva, 1 day old, the founder" and meals(tab) == "3 meals"
}

test "the keys can sweep plankton down to a polyp, as the hint suggests" {
  set_time_limit(2m)
  tab = start_game()
  wait(6s)
  for _ in 0..9 {
    tab.press("shift+down")
    wait_days(1)
  }

  expect meals(tab) == "5 meals" and tally(tab)[1] != "1"
}
