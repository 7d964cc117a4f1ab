import test_tabs { css, open_tab, wait }
import ./playing {
  open_saved, open_with_storage, start_game, start_with_swimmers, summary, tally, wait_days,
  well_kept_until,
}

with test_tabs

test "a reload brings the colony back as it was that morning, paused" {
  tab = start_with_swimmers()
  tab.reload()
  wait_days(2)
  expect tally(tab) == ["10 of 144", "3", "0"] and tab.is_visible("Paused")
  tab.click("Carry on")
  wait(3s)
  expect summary(tab) == "Medusa, 11 days old, the founder"
}

test "of two tabs, only the one that was resumed last runs" {
  first = start_game()
  wait(6s)
  second = open_tab("/")
  second.set_frame_rate(4)
  second.click("Resume")
  wait(6s)
  expect first.is_visible("Paused") and not second.is_visible("Paused")
  expect tally(first)[0] == "4 of 144" and tally(second)[0] == "4 of 144"
}

test "a save that's damaged, or that breaks a rule of life, is ignored" {
  text = json.encode(Saved { tank: well_kept_until(600) })
  expect text.contains(`"ephyra"`)
  tab = open_with_storage(each(text.replace("}", ""), text.replace(`"ephyra"`, `"blob"`)))
  expect tab.is_visible("Release the larva")
}

test "three years win the game, which can then go on" {
  kept = well_kept_until(goal_ticks - 30)
  tab = open_saved(kept)
  tab.click("Resume")
  wait_days(2)
  expect tab.is_visible("Three years on, and still young") and tally(tab)[0] == "144 of 144"
  expect tab.has_text(css(".ending"), "with {tally(tab)[1]} living, after {kept.bodies.size} lives")
  tab.click("Keep going")
  wait(3s)
  expect tally(tab)[0] == "145" and tab.count(css(".ending")) == 0
}

test "a dead animal can be read about, but not fed" {
  kept = well_kept_until(6000)
  dead = kept.colony.animals.find_where(animal => animal.reserves == 0) else panic("none died")
  tab = open_saved(kept, followed: dead)
  expect summary(tab).starts_with("Died, ") and tab.has_text(css(".story"), "It died as ")
  expect tab.is_disabled(css(".care .primary")) and tab.is_disabled("Frighten")
  tab.click("Follow the next animal")
  expect tab.is_enabled(css(".care .primary"))
}

test "of two tabs that have both won, only the one that went on last runs" {
  set_time_limit(2m)
  first = open_saved(well_kept_until(goal_ticks))
  second = open_tab("/")
  second.set_frame_rate(4)
  first.click("Keep going")
  wait(1s)
  second.click("Keep going")
  wait(3s)
  expect first.is_visible("Paused") and not second.is_visible("Paused")
  expect tally(second)[0] == "145"
}
