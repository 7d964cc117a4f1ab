import test_tabs { css, open_tab, wait }
import ./helpers/page {
  let_go, meals, open_page, open_saved, open_with_storage, point, save_of, start_game,
  start_with_swimmers, summary, tally, wait_days,
}
import ./helpers/tanks { left_alone_until, new_line_at, old_tank, old_tanks, well_kept_until }
import ./tank/tank { three_medusae }

with test_tabs

test "a reload brings the colony back as it was that morning, paused" {
  set_time_limit(2m)
  tab = start_with_swimmers()
  tab.reload()
  wait_days(2)
  expect tally(tab) == ["10 of 144", "3", "0"] and tab.is_visible("Paused")
  tab.click("Carry on")
  wait(3s)
  expect summary(tab) == "Medusa, 11 days old, the founder"
}

test "of two tabs, only the one that was resumed last runs" {
  set_time_limit(2m)
  first = start_game()
  wait(6s)
  second = open_page()
  second.click("Resume")
  wait(6s)
  expect first.is_visible("Paused") and not second.is_visible("Paused")
  expect tally(first)[0] == "4 of 144" and tally(second)[0] == "4 of 144"
}

test "a save that's damaged, or that breaks a rule of life, is ignored" {
  text = json.encode(Saved { tank: well_kept_until(600) })
  expect text.contains(`"ephyra"`)
  tab = open_with_storage(each(text.replace("}", ""), text.replace(`"ephyra"`, `"blob"`)))
  expect tab.is_visible("Release the larva")
}

test "a colony that an earlier version saved still opens, and plays on" {
  (_, text) = old_tanks[each(0..old_tanks.size)]
  kept = json.decode<Tank>(text)
  tab = open_with_storage(save_of(text))
  expect tally(tab)[..2] == ["{kept.tick() / 60} of 144", "{kept.colony.living()}"]
  tab.click("Resume")
  wait_days(1)
  expect tally(tab)[0] == "{kept.tick() / 60 + 1} of 144"
}

test "three years win the game, which can then go on" {
  set_time_limit(2m)
  kept = well_kept_until(goal_ticks - 30)
  tab = open_saved(kept)
  tab.click("Resume")
  wait_days(2)
  expect tab.is_visible("Three years on, and still young") and tally(tab)[0] == "144 of 144"
  expect tab.has_text(css(".ending"), "with {tally(tab)[1]} living, after {kept.bodies.size} lives")
  tab.click("Keep going")
  wait(3s)
  expect tally(tab)[0] == "145" and tab.count(css(".ending")) == 0
}

test "of two tabs that have both won, only the one that went on last runs" {
  set_time_limit(2m)
  first = open_saved(well_kept_until(goal_ticks))
  second = open_page()
  first.click("Keep going")
  wait(1s)
  second.click("Keep going")
  wait(3s)
  expect first.is_visible("Paused") and not second.is_visible("Paused")
  expect tally(second)[0] == "145"
}

test "a meal and a fright while the game is paused take effect once it's resumed" {
  tab = open_saved(three_medusae([3500, 9988, 9988]))
  expect tab.is_visible("Paused") and tab.is_visible("Too thin to reverse if trouble comes.")
  tab.click("Feed Nori")
  tab.click("Frighten")
  wait(1s)
  expect meals(tab) == "2 meals" and tab.is_visible("Reserves 35%") and tab.is_visible("Stress 0%")
  tab.click("Resume")
  wait_days(1)
  expect summary(tab) == "Shrinking, 7 days old, the founder"
}

test "the keys and the buttons can't tend a colony whose game is over" {
  set_time_limit(2m)

  // A meal hatches on the last tick, and the keeper gets no turn to spend it.
  var kept = well_kept_until(goal_ticks - 1)
  kept.pass_tick()
  expect kept.meals > 0
  tab = open_saved(kept, followed: kept.living_ids()[0])
  before = tab.screen()
  for key in ["f", "s", "p", "h"] { tab.press(key) }
  wait_days(1)
  expect tab.screen() == before and tab.is_disabled(css(".care .primary"))
}

test "declining to start over keeps the save" {
  tab = open_saved(well_kept_until(600))
  tab.click("Start over")
  tab.click("Cancel")
  tab.reload()
  expect tally(tab) == ["10 of 144", "3", "0"]
}

test "a tab that was left choosing shows the colony that another has begun, and can't replace it" {
  set_time_limit(2m)
  idle = open_page()
  playing = start_game()
  wait(6s)
  expect not idle.is_visible("Release the larva")
  expect tally(idle) == ["2 of 144", "1", "0"]
  expect idle.is_visible("Paused") and not playing.is_visible("Paused")
}

test "a colony that's let go in one tab isn't brought back by another" {
  set_time_limit(2m)
  first = open_saved(well_kept_until(600))
  second = open_page()
  first.click("Resume")
  let_go(second)
  wait_days(2)
  expect first.is_visible("Release the larva") and second.is_visible("Release the larva")
}

test "a question about one colony is withdrawn when it goes, so a yes can't erase the next" {
  set_time_limit(2m)
  first = open_saved(well_kept_until(600))
  second = open_page()
  first.click("Start over")
  expect first.is_visible("Let it go")
  let_go(second)
  second.click("Release the larva")
  expect not first.is_visible("Let it go")
  expect tally(first) == ["0 of 144", "1", "0"]
}

test "a tab keeps its colony if the save is damaged under it, and saves it again" {
  tab = open_saved(well_kept_until(600))
  tab.store(:local, "colony", "damaged")
  tab.click("Resume")
  tab.reload()
  expect tally(tab) == ["10 of 144", "3", "0"]
}

test "a rescue that's made while the game is paused is still there after a reload" {
  tab = open_saved(three_medusae([3500, 9988, 9988]))
  tab.click("Feed Nori")
  tab.click("Frighten")
  tab.reload()
  expect meals(tab) == "2 meals"
  tab.click("Resume")
  wait_days(1)
  expect summary(tab) == "Shrinking, 7 days old, the founder"
}

test "a current or a meal in a paused tab stops the other, which would have saved over it" {
  set_time_limit(2m)
  first = open_saved(three_medusae([9988, 9988, 9988]))
  second = open_page()
  first.click("Resume")
  point(second, 200.0, 100.0)
  second.pointer_down()
  point(second, 200.0, 400.0)
  second.pointer_up()
  expect first.is_visible("Paused")
  first.click("Feed Nori")
  second.click("Feed Nori")
  expect meals(first) == "1 meal" and meals(second) == "1 meal"
}

test "whatever is done in two tabs by turns, at most one runs, and both or neither has a colony" {
  set_time_limit(2m)
  first = start_game()
  second = open_page()
  for _ in 0..8 {
    first.run_random_steps(5)
    second.run_random_steps(5)
    expect first.texts(css(".pause")) + second.texts(css(".pause")) != ["Pause", "Pause"]
    expect tally(first).is_empty() == tally(second).is_empty()
  }
}

test "Bocas is picked when a Bocas line that was loaded is let go, until another is" {
  tab = open_saved(old_tank(:bocas, 3, 1970))
  let_go(tab)
  expect tab.is_checked("Bocas")
  tab.click("Shirahama")
  tab.hide()
  tab.show()
  wait(1s)
  expect tab.is_checked("Shirahama")
}

test "Shirahama is picked in both tabs when one lets go of the line that the other began" {
  first = open_tab("/")
  second = open_tab("/")
  first.click("Shirahama")
  first.click("Release the larva")
  let_go(second)
  expect first.is_checked("Shirahama") and second.is_checked("Shirahama")
}

test "whatever each tab had picked, all pick the founder of a line that's let go, even a new tab" {
  set_time_limit(2m)
  (own, tick) = each((Founder.rapallo, 600), (Founder.shirahama, 8640), (Founder.bocas, 2100))
  tabs = ["Shirahama", "Bocas"].map(home => {
    tab = open_page()
    tab.click(home)
    tab
  })

  // These lines are under way, won and lost.
  kept = if tick == 2100 {
    left_alone_until(tick, Tank(0, genes_of(own)))
  } else {
    well_kept_until(tick, founder: own)
  }

  tabs[0].store(:local, "colony", json.encode(Saved { tank: kept }))
  let_go(tabs[0], button: if tick == 2100 { "Begin again" } else { "Start over" })
  for tab in tabs + [open_tab("/")] { expect tab.is_checked(own.home) }
  tabs[1].reload()
  tabs[1].click("Release the larva")
  expect tabs[0].texts(css(".pips"))[0] == ["●○○", "●●○", "●●●"][genes_of(own).speed - 1]
}

test "reloading a running game undoes a meal that was served since its last save" {
  tab = open_saved(new_line_at(120))
  tab.click("Resume")
  wait(500ms)
  tab.press("f")
  expect meals(tab) == "2 meals"
  wait(500ms)
  tab.reload()
  expect tab.is_visible("Paused") and tally(tab)[0] == "2 of 144"
  expect meals(tab) == "3 meals" and tab.is_visible("Reserves 37%")
}

test "a paused tab goes back to following the animal that the running one follows" {
  first = open_saved(old_tank(:bocas, 3, 1970))
  second = open_page()
  first.click("Resume")
  second.click("Follow Luma")
  expect second.is_visible("The life of Luma")
  wait_days(1)
  expect second.is_visible("The life of Nori")
  expect second.is_visible("Paused") and not first.is_visible("Paused")
}

test "a new line isn't hurried, though the last one was" {
  tab = start_game()
  tab.click("Hurry")
  expect tab.attribute("Hurry", "aria-pressed") == "true"
  let_go(tab)
  tab.click("Release the larva")
  expect tab.attribute("Hurry", "aria-pressed") == "false"
  wait(6s)
  expect tally(tab)[0] == "2 of 144"
}

test "a save that has only a tank opens on its founder" {
  tab = open_with_storage(save_of(json.encode(well_kept_until(600))).replace(`,"followed":0`, ""))
  expect summary(tab) == "Medusa, 10 days old, the founder"
}
