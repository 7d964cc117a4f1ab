import test_tabs { BrowserTab, wait }
import ./helpers/page {
  let_go, meals, open_saved, point, start_game, start_with_swimmers, store_tank, stored_tank,
  summary, tally, wait_days,
}
import ./tank/tank { three_medusae }

with test_tabs

test "the keys follow an animal, frighten it and pause the game" {
  set_time_limit(2m)
  tab = start_with_swimmers()
  tab.press("n")
  tab.press("s")
  wait_days(1)
  tab.press("p")
  wait_days(3)
  expect summary(tab).starts_with("Shrinking") and tab.is_visible("The life of Pip")
}

test "a key that's held serves one meal" {
  tab = start_game()
  tab.key_down("f")
  tab.key_repeat("f")
  tab.key_up("f")
  expect meals(tab) == "2 meals"
}

test "starting over leaves nothing behind, whatever keys are pressed meanwhile" {
  set_time_limit(2m)
  tab = start_with_swimmers()
  tab.click("Hurry")
  let_go(tab)
  expect not (tab.stored(:local, "colony") else "").contains("medusa")
  for key in ["n", "p", "h", "f", "s"] { tab.press(key) }
  tab.click("Release the larva")
  wait(3s)
  expect summary(tab) == "Larva, 1 day old, the founder" and meals(tab) == "3 meals"
}

test "the keys can sweep plankton down to a polyp, as the hint suggests" {
  set_time_limit(2m)
  tab = start_game()
  wait(6s)
  for _ in 0..9 {
    tab.press("shift+down")
    wait_days(1)
  }

  expect meals(tab) == "5 meals" and tally(tab)[1] != "1"
}

// The shrimp in the founder's reach, whether its water churns, and the flow there if it doesn't.
fn effect_on_founder(tab: BrowserTab) -> (Int, Bool, Vector) {
  tank = stored_tank(tab)
  place = tank.center_of(0)
  shrimp = tank.food.morsels.count(morsel => morsel.position.distance_to(place) <= 38.0)
  is_churning = tank.water.churn_at(place) > 0.0
  flow = if is_churning { Vector {} } else { tank.water.flow_at(place) }
  (shrimp, is_churning, Vector(flow.x.round(), flow.y.round()))
}

test "for each gesture, there's a key that does the same to the animal" {
  set_time_limit(2m)
  gestures: List<(Text, List<(F64, F64)>)> = [
    ("f", [(480.0, 250.0)]),
    ("s", List.filled_by(7, turn => (if turn % 2 == 0 { 400.0 } else { 560.0 }, 250.0))),
    ("shift+left", [(700.0, 250.0), (260.0, 250.0)]),
    ("shift+right", [(260.0, 250.0), (700.0, 250.0)]),
    ("shift+up", [(480.0, 400.0), (480.0, 100.0)]),
    ("shift+down", [(480.0, 100.0), (480.0, 400.0)]),
  ]
  (keys, path) = gestures[each(0..6)]
  untouched = three_medusae([5000, 5000, 5000])
  tab = open_saved(untouched)
  point(tab, path[0].0, path[0].1)
  tab.pointer_down()
  for (x, y) in path[1..] { point(tab, x, y) }
  tab.pointer_up()
  by_pointer = effect_on_founder(tab)

  store_tank(tab, untouched)
  expect effect_on_founder(tab) != by_pointer
  tab.press(keys)
  expect effect_on_founder(tab) == by_pointer
}
