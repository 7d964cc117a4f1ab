import test_tabs { css, wait }
import ./helpers/page {
  color_in_tank, let_go, meals, open_saved, point, start_game, summary, tally, tap_first_polyp,
  tap_tank, wait_days,
}
import ./helpers/tanks { varied_sea, well_kept_until }

with test_tabs

test "the water is green in the bloom, and red in the heatwave" {
  set_time_limit(2m)
  tab = start_game()
  wait_days(1)
  bloom = color_in_tank(tab, 300.0, 50.0)
  expect bloom.g > bloom.r + 40
  wait_days(13)
  heatwave = color_in_tank(tab, 300.0, 50.0)
  expect heatwave.r > heatwave.g + 40
}

test "time stops while the game is paused or hidden, and triples in a hurry" {
  tab = start_game()
  wait(6s)
  expect tally(tab) == ["2 of 144", "1", "0"]
  tab.click("Pause")
  wait_days(3)
  expect tab.is_visible("Paused")
  tab.click("Resume")
  tab.hide()
  wait(1h)
  tab.show()
  expect tally(tab)[0] == "2 of 144" and not tab.is_visible("Paused")
  tab.click("Hurry")
  wait(5s)
  expect tally(tab)[0] == "8 of 144"
}

test "a neglected line ends, and another can be begun" {
  set_time_limit(2m)
  tab = start_game()
  tab.click("Hurry")
  wait_days(12)
  expect tab.is_visible("Nori has died.")
  wait_days(2)
  expect tab.texts(css(".ending p")) == [
    "It lasted 33 days, with 1 life and 0 returns to youth.",
    "0 medusae went to sea, for 0 points.",
  ]
  let_go(tab, button: "Begin again")
  tab.click("Release the larva")
  wait(3s)
  expect tally(tab) == ["1 of 144", "1", "0"]
}

test "one meal raises three swimmers, and the heatwave makes them all young again" {
  set_time_limit(2m)
  tab = start_game()
  wait(6s)
  tap_first_polyp(tab)
  expect meals(tab) == "2 meals"
  wait_days(8)
  expect tally(tab) == ["10 of 144", "3", "0"]
  wait_days(10)
  expect tally(tab) == ["20 of 144", "3", "3"]
}

test "an empty pantry says so" {
  tab = start_game()
  for _ in 0..3 { tap_tank(tab, 800.0, 100.0) }
  expect meals(tab) == "0 meals" and tab.count(css(".toast")) == 0
  tap_tank(tab, 800.0, 100.0)
  expect tab.is_visible("The pantry is empty. A meal hatches every three days.")
}

test "strokes sweep plankton down to a polyp, and cost no meals" {
  set_time_limit(2m)
  tab = start_game()
  wait(6s)
  for _ in 0..9 {
    point(tab, 454.0, 60.0)
    tab.pointer_down()
    point(tab, 454.0, 480.0)
    tab.pointer_up()
    wait_days(1)
  }

  expect meals(tab) == "5 meals" and tally(tab)[1] != "1"
}

test "a stroke that ends where it began, a right click and a canceled touch serve no meal" {
  tab = start_game()
  point(tab, 700.0, 100.0)
  tab.pointer_down()
  point(tab, 800.0, 100.0)
  point(tab, 700.0, 100.0)
  tab.pointer_up()
  tab.right_click(css("#tank"))
  tab.finger_down(css("#tank"), 700.0, 100.0)
  tab.cancel_touch()
  expect meals(tab) == "3 meals"
}

test "a polyp's gauge is short and gold until it's fed, and then long and green" {
  tab = start_game()
  wait(6s)
  expect color_in_tank(tab, 442.0, 522.0).r > 230 and color_in_tank(tab, 458.0, 522.0).g < 130
  tap_first_polyp(tab)
  wait(1500ms)
  expect color_in_tank(tab, 442.0, 522.0).r < 160 and color_in_tank(tab, 458.0, 522.0).g > 200
}

test "each medusa is drawn where it is, with its red stomach" {
  kept = well_kept_until(600)
  tab = open_saved(kept)
  wait(1s)
  expect kept.bodies.size == 3
  for body in kept.bodies {
    stomach = color_in_tank(
      tab,
      body.position.x + 8.0 * body.lean.sin(),
      body.position.y - 8.0 * body.lean.cos(),
    )
    expect stomach.r > 200 and stomach.b < 170
  }
}

test "scrubbing over a medusa makes it reverse, and one stroke doesn't" {
  set_time_limit(2m)
  kept = well_kept_until(600)
  place = kept.center_of(0)
  (passes, stage) = each((1, "Medusa"), (6, "Shrinking"))
  tab = open_saved(kept)
  tab.click("Resume")
  point(tab, place.x, place.y - 60.0)
  tab.pointer_down()
  for pass in 0..passes {
    point(tab, place.x, place.y + if pass % 2 == 0 { 60.0 } else { -60.0 })
    wait(250ms)
  }

  tab.pointer_up()
  wait(1500ms)
  expect summary(tab).starts_with(stage)
}

test "random clicks and keys break nothing" {
  set_time_limit(2m)
  start_game().run_random_steps(40)
}

test "each later kind of weather is forecast, and drawn without a panic" {
  set_time_limit(2m)
  (season, label, outlook) = each(
    (3, "Famine", "No food, and no panic"),
    (6, "Sea slugs", "Polyps get grazed"),
    (7, "Freeze", "No food, slow panic"),
    (9, "Storms", "Swimmers are battered"),
  )
  tab = open_saved(well_kept_until(720 * season - 5, seed: varied_sea))
  expect tab.texts(css("ol strong"))[1] == label
  tab.click("Resume")
  wait(1s)
  expect tab.texts(css(".now strong")) == [label] and tab.texts(css(".now small"))[1] == outlook
}
