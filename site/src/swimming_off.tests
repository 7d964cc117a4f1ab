// Telling a polyp to swim off, as a player does it.
import test_tabs { open_tab, wait }
import ./helpers/page { doing, meals, open_saved, stored_tank, summary, wait_days }
import ./helpers/tanks { left_alone_until, new_line_at, old_tank, pip }

with test_tabs

test "W twice in a pause tells just the followed polyp, and a reload doesn't lose that" {
  tab = open_saved(left_alone_until(2900, old_tank(:rapallo, 1, 2370)))
  tab.click("Follow Pip")
  tab.press("w")
  after_one = stored_tank(tab)
  tab.press("w")
  expect stored_tank(tab) == after_one
  tab.reload()
  expect summary(tab).starts_with("Polyp") and doing(tab) == "About to swim off."
  tab.click("Resume")
  wait(500ms)
  tab.click("Pause")
  expect summary(tab).starts_with("Ephyra") and meals(tab) == "5 meals"
  swimmer = stored_tank(tab).colony.animals[pip]
  swam = swimmer.chapters[swimmer.chapters.size - 1]
  expect (swimmer.born + swam.age, swam.reserves, swimmer.returns()) == (2901, 3772, 2)
  tab.click("Follow Nori")
  expect summary(tab).starts_with("Polyp") and doing(tab) == "Growing a swimmer."
}

test "a press in a running game outlasts a reload, shows in another tab and waits for a mild sea" {
  tab = open_saved(new_line_at(1385))
  other = open_tab("/")
  tab.click("Resume")
  wait(500ms)
  expect doing(tab) == "Waiting out the season."
  tab.click("Swim off")
  expect doing(other) == "It will swim off when the sea is mild again."
  tab.reload()
  tab.set_frame_rate(4)
  tab.click("Resume")
  wait(1s)
  expect doing(tab) == "It will swim off when the sea is mild again."
  wait_days(1)
  expect summary(tab).starts_with("Ephyra")
}
