// Whether a tap follows an animal or serves a meal.
import test_tabs { BrowserTab, css, wait }
import ./helpers/page { meals, open_saved, point, tap_tank }
import ./helpers/tanks { old_tank, pip, well_kept_until }
import ./tank/space { Vector }
import ./tank/tank { Tank, three_medusae, with_body_at }

const out_of_sight = Vector { x: -500.0, y: -500.0 }

fn followed_and_meals(tab: BrowserTab) -> (Text, Text) {
  (tab.texts(css(".portrait h2"))[0], meals(tab))
}

test "a tap on Luma's tentacles follows it, and one in open water serves the meal" with test_tabs {
  tab = open_saved(old_tank(:bocas, 3, 1970))
  tap_tank(tab, 515.0, 350.0)
  expect followed_and_meals(tab) == ("Luma", "1 meal")
  tap_tank(tab, 620.0, 440.0)
  expect followed_and_meals(tab) == ("Luma", "0 meals")
}

test "a tap on Pip's foot or gauge follows it, and then one on its head feeds it" with test_tabs {
  tab = open_saved(old_tank(:rapallo, 1, 2370))
  tap_tank(tab, 818.0, each(508.0, 522.0))
  expect followed_and_meals(tab) == ("Pip", "5 meals")
  tap_tank(tab, 818.0, 462.0)
  expect followed_and_meals(tab) == ("Pip", "4 meals")
}

test "a tap on the sand below Pip's gauge serves a meal" with test_tabs {
  tab = open_saved(old_tank(:rapallo, 1, 2370))
  tap_tank(tab, 818.0, 550.0)
  expect followed_and_meals(tab) == ("Nori", "4 meals")
}

test "a tap follows the animal that it landed on, though that has swum on meanwhile"
    with test_tabs {
  kept = old_tank(:bocas, 3, 1970)
  place = kept.center_of(pip)
  tab = open_saved(kept)
  point(tab, place.x, place.y)
  tab.pointer_down()
  tab.press("p")
  wait(3s)
  tab.pointer_up()
  expect followed_and_meals(tab) == ("Pip", "2 meals")
}

// The places, `step` apart, that a tap takes for open water though they're next to an animal.
fn just_outside_the_animals(tank: Tank, step: F64) -> List<Vector> {
  (across, down) = ((960.0 / step).to_int_clamped(), (560.0 / step).to_int_clamped())
  places = List.filled_by(across * down, at => Vector(F64(at % across), F64(at / across)) * step)
  is_on_one = places.map(place => tank.animal_at(place) is not none)
  var edge = List<Vector>()
  for at in across..places.size - across {
    if not is_on_one[at] and [-across, -1, 1, across].any(way => is_on_one[at + way]) {
      edge.push(places[at])
    }
  }

  edge
}

// Any part that stuck out would cross an outline's edge. A Rapallo's glow has little red in it, and
// its lines have plenty. The followed one is left out, since its name is drawn beside it.
test "no part of any animal is drawn where a tap would serve a meal" with test_tabs {
  set_time_limit(2m)
  kept = with_body_at(well_kept_until(3179, seed: 0), 0, out_of_sight)
  var empty = copy kept
  for id in 0..kept.bodies.size { empty = with_body_at(empty, id, out_of_sight) }
  tab = open_saved(kept)
  wait(500ms)
  scale = tab.bounding_box(css("#tank")).width / 960.0
  edge = just_outside_the_animals(kept, 3.0).map(place => place * scale)
  reds = edge.map(it => tab.color_at(css("#tank"), it.x, it.y).r)
  water = open_saved(empty)
  wait(500ms)
  for at, it in edge {
    if reds[at] > 40 {
      expect reds[at] - water.color_at(css("#tank"), it.x, it.y).r < 25
    }
  }

  expect edge.size > 1000
}

test "a double click on Carry on resumes the game once, and spends no meal" with test_tabs {
  tab = open_saved(old_tank(:bocas, 3, 1970))
  tab.double_click("Carry on")
  expect tab.is_visible("Pause") and followed_and_meals(tab) == ("Nori", "1 meal")
}

// Each of these is drawn over the tank, and goes when it's pressed.
const covers: List<Text> = ["Carry on", "Keep going", "Back to the tank", "Cancel", "Dismiss"]

fn showing(cover: Str) -> BrowserTab {
  kept = three_medusae([9000, 9000, 9000], tick: if cover == "Keep going" { 8640 } else { 402 })
  tab = open_saved(kept)
  tab.resize(880, 700)
  match cover {
    "Back to the tank" => {
      tab.scroll_by(css("h1"), 0.0, 180.0)
      tab.press("?")
    }
    "Cancel" => tab.click("Start over")
    "Dismiss" => {
      // This brings the notice of an empty pantry, and then puts the meals back.
      stocked = tab.stored(:local, "colony")
      for _ in 0..4 { tab.press("f") }
      tab.store(:local, "colony", stocked)
    }
    else => {}
  }

  tab
}

// The place is in the window, since the tank may have moved.
fn touch_tank_at(tab: BrowserTab, x: F64, y: F64) {
  glass = tab.bounding_box(css("#tank"))
  tab.finger_down(css("#tank"), x - glass.x, y - glass.y)
  tab.finger_up()
}

test "a double click or tap on any button over the tank doesn't reach the water, but a later tap does"
    with test_tabs {
  set_time_limit(2m)
  cover = covers[each(0..5)]
  tab = showing(cover)
  button = tab.bounding_box(cover)
  (x, y) = (button.x + button.width / 2.0, button.y + button.height / 2.0)
  if each(true, false) {
    tab.double_click(cover)
  } else {
    tab.tap(cover)
    wait(250ms)
    touch_tank_at(tab, x + 6.0, y + 4.0)
  }

  wait(600ms)
  expect followed_and_meals(tab) == ("Nori", "3 meals")
  touch_tank_at(tab, x, y)
  expect followed_and_meals(tab) == ("Nori", "2 meals")
}

test "a double click in the water serves two meals, even just after Carry on" with test_tabs {
  tab = open_saved(old_tank(:rapallo, 1, 2370))
  tab.click("Carry on")
  point(tab, 100.0, 400.0)
  tab.double_click(css("#tank"))
  expect followed_and_meals(tab) == ("Nori", "3 meals")
}
