import test_tabs { css, open_tab, wait }
import ../helpers/page { let_go, meals, open_page, open_saved, point, start_game, tally, wait_days }
import ../helpers/tanks { left_alone_until, old_tank, well_kept_until }
import ../tank/tank { three_medusae }

with test_tabs

test "of two tabs, only the one that was resumed last runs" {
  set_time_limit(2m)
  first = start_game()
  wait(6s)
  second = open_page()
  second.click("Resume")
  wait(6s)
  expect first.is_visible("Paused") and not second.is_visible("Paused")
  expect tally(first)[0] == "4 of 144" and tally(second)[0] == "4 of 144"
}

test "of two tabs that have both won, only the one that went on last runs" {
  set_time_limit(2m)
  first = open_saved(well_kept_until(goal_ticks))
  second = open_page()
  first.click("Keep going")
  wait(1s)
  second.click("Keep going")
  wait(3s)
  expect first.is_visible("Paused") and not second.is_visible("Paused")
  expect tally(second)[0] == "145"
}

test "a paused tab goes back to following the animal that the running one follows" {
  first = open_saved(old_tank(:bocas, 3, 1970))
  second = open_page()
  first.click("Resume")
  second.click("Follow Luma")
  expect second.is_visible("The life of Luma")
  wait_days(1)
  expect second.is_visible("The life of Nori")
  expect second.is_visible("Paused") and not first.is_visible("Paused")
}

test "a tab that was left choosing shows the colony that another has begun, and can't replace it" {
  set_time_limit(2m)
  idle = open_page()
  playing = start_game()
  wait(6s)
  expect not idle.is_visible("Release the larva")
  expect tally(idle) == ["2 of 144", "1", "0"]
  expect idle.is_visible("Paused") and not playing.is_visible("Paused")
}

test "a colony that's let go in one tab isn't brought back by another" {
  set_time_limit(2m)
  first = open_saved(well_kept_until(600))
  second = open_page()
  first.click("Resume")
  let_go(second)
  wait_days(2)
  expect first.is_visible("Release the larva") and second.is_visible("Release the larva")
}

test "a question about one colony is withdrawn when it goes, so a yes can't erase the next" {
  set_time_limit(2m)
  first = open_saved(well_kept_until(600))
  second = open_page()
  first.click("Start over")
  expect first.is_visible("Let it go")
  let_go(second)
  second.click("Release the larva")
  expect not first.is_visible("Let it go")
  expect tally(first) == ["0 of 144", "1", "0"]
}

test "a current or a meal in a paused tab stops the other, which would have saved over it" {
  set_time_limit(2m)
  first = open_saved(three_medusae([9988, 9988, 9988]))
  second = open_page()
  first.click("Resume")
  point(second, 200.0, 100.0)
  second.pointer_down()
  point(second, 200.0, 400.0)
  second.pointer_up()
  expect first.is_visible("Paused")
  first.click("Feed Nori")
  second.click("Feed Nori")
  expect meals(first) == "1 meal" and meals(second) == "1 meal"
}

test "whatever is done in two tabs by turns, at most one runs, and both or neither has a colony" {
  set_time_limit(2m)
  first = start_game()
  second = open_page()
  for _ in 0..8 {
    first.run_random_steps(5)
    second.run_random_steps(5)
    expect first.texts(css(".pause")) + second.texts(css(".pause")) != ["Pause", "Pause"]
    expect tally(first).is_empty() == tally(second).is_empty()
  }
}

test "Shirahama is picked in both tabs when one lets go of the line that the other began" {
  first = open_tab("/")
  second = open_tab("/")
  first.click("Shirahama")
  first.click("Release the larva")
  let_go(second)
  expect first.is_checked("Shirahama") and second.is_checked("Shirahama")
}

test "whatever each tab had picked, all pick the founder of a line that's let go, even a new tab" {
  set_time_limit(2m)
  (own, tick) = each((Founder.rapallo, 600), (Founder.shirahama, 8640), (Founder.bocas, 2100))
  tabs = ["Shirahama", "Bocas"].map(home => {
    tab = open_page()
    tab.click(home)
    tab
  })

  // These lines are under way, won and lost.
  kept = if tick == 2100 {
    left_alone_until(tick, Tank(0, genes_of(own)))
  } else {
    well_kept_until(tick, founder: own)
  }

  tabs[0].store(:local, "colony", json.encode(Saved { tank: kept }))
  let_go(tabs[0], button: if tick == 2100 { "Begin again" } else { "Start over" })
  for tab in tabs + [open_tab("/")] { expect tab.is_checked(own.home) }
  tabs[1].reload()
  tabs[1].click("Release the larva")
  expect tabs[0].texts(css(".pips"))[0] == ["●○○", "●●○", "●●●"][genes_of(own).speed - 1]
}
