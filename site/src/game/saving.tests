import test_tabs { open_tab, wait }
import ../helpers/page {
  doing, meals, open_saved, open_with_storage, save_of, start_with_swimmers, stored_tank, summary,
  tally, wait_days,
}
import ../helpers/tanks { left_alone_until, new_line_at, old_tank, old_tanks, pip, well_kept_until }
import ../tank/tank { three_medusae }

with test_tabs

test "a reload brings the colony back as it was that morning, paused" {
  set_time_limit(2m)
  tab = start_with_swimmers()
  tab.reload()
  wait_days(2)
  expect tally(tab) == ["10 of 144", "3", "0"] and tab.is_visible("Paused")
  tab.click("Carry on")
  wait(3s)
  expect summary(tab) == "Medusa, 11 days old, the founder"
}

test "reloading a running game undoes a meal that was served since its last save" {
  tab = open_saved(new_line_at(120))
  tab.click("Resume")
  wait(500ms)
  tab.press("f")
  expect meals(tab) == "2 meals"
  wait(500ms)
  tab.reload()
  expect tab.is_visible("Paused") and tally(tab)[0] == "2 of 144"
  expect meals(tab) == "3 meals" and tab.is_visible("Reserves 37%")
}

test "a rescue that's made while the game is paused is still there after a reload" {
  tab = open_saved(three_medusae([3500, 9988, 9988]))
  tab.click("Feed Nori")
  tab.click("Frighten")
  tab.reload()
  expect meals(tab) == "2 meals"
  tab.click("Resume")
  wait_days(1)
  expect summary(tab) == "Shrinking, 7 days old, the founder"
}

test "a save that has only a tank opens on its founder" {
  tab = open_with_storage(save_of(json.encode(well_kept_until(600))).replace(`,"followed":0`, ""))
  expect summary(tab) == "Medusa, 10 days old, the founder"
}

test "a save that's damaged, or that breaks a rule of life, is ignored" {
  text = json.encode(Saved { tank: well_kept_until(600) })
  expect text.contains(`"ephyra"`)
  tab = open_with_storage(each(text.replace("}", ""), text.replace(`"ephyra"`, `"blob"`)))
  expect tab.is_visible("Release the larva")
}

test "a tab keeps its colony if the save is damaged under it, and saves it again" {
  tab = open_saved(well_kept_until(600))
  tab.store(:local, "colony", "damaged")
  tab.click("Resume")
  tab.reload()
  expect tally(tab) == ["10 of 144", "3", "0"]
}

test "a colony that an earlier version saved still opens, and plays on" {
  (_, text) = old_tanks[each(0..old_tanks.size)]
  kept = json.decode<Tank>(text)
  tab = open_with_storage(save_of(text))
  expect tally(tab)[..2] == ["{kept.tick() / 60} of 144", "{kept.colony.living()}"]
  tab.click("Resume")
  wait_days(1)
  expect tally(tab)[0] == "{kept.tick() / 60 + 1} of 144"
}

test "W twice in a pause tells just the followed polyp, and a reload doesn't lose that" {
  tab = open_saved(left_alone_until(2900, old_tank(:rapallo, 1, 2370)))
  tab.click("Follow Pip")
  tab.press("w")
  after_one = stored_tank(tab)
  tab.press("w")
  expect stored_tank(tab) == after_one
  tab.reload()
  expect summary(tab).starts_with("Polyp") and doing(tab) == "About to swim off."
  tab.click("Resume")
  wait(500ms)
  tab.click("Pause")
  expect summary(tab).starts_with("Ephyra") and meals(tab) == "5 meals"
  swimmer = stored_tank(tab).colony.animals[pip]
  swam = swimmer.chapters[swimmer.chapters.size - 1]
  expect (swimmer.born + swam.age, swam.reserves, swimmer.returns()) == (2901, 3772, 2)
  tab.click("Follow Nori")
  expect summary(tab).starts_with("Polyp") and doing(tab) == "Growing a swimmer."
}

test "a press in a running game outlasts a reload, shows in another tab and waits for a mild sea" {
  tab = open_saved(new_line_at(1385))
  other = open_tab("/")
  tab.click("Resume")
  wait(500ms)
  expect doing(tab) == "Waiting out the season."
  tab.click("Swim off")
  expect doing(other) == "It will swim off when the sea is mild again."
  tab.reload()
  tab.set_frame_rate(4)
  tab.click("Resume")
  wait(1s)
  expect doing(tab) == "It will swim off when the sea is mild again."
  wait_days(1)
  expect summary(tab).starts_with("Ephyra")
}
