import test_tabs { BoundingBox, BrowserTab, css, wait }
import ../helpers/page {
  meals, open_on_phone, open_saved, point, start_game, summary, tally, tap_first_polyp, tap_tank,
  wait_days,
}
import ../helpers/tanks { new_line_at, old_tank, pip, well_kept_until }
import ../tank/tank { three_medusae }

with test_tabs

// ---- How the tank fits the window

const finger = 44.0
const sideways_phones: List<(Int, Int)> = [(844, 390), (800, 360), (667, 375), (568, 320)]

fn tank_box(tab: BrowserTab) -> BoundingBox { tab.bounding_box(css("#tank")) }

// Slides a finger down the window, or up it if `distance` is negative.
fn swipe(tab: BrowserTab, x: F64, y: F64, distance: F64) {
  top = tab.bounding_box(css("html")).y
  tab.finger_down(css("html"), x, y - top)
  tab.finger_move(css("html"), x, y - top + distance)
  tab.finger_up()
}

// Swipes until the target is in the middle of the window. Each swipe begins a finger's width from
// the window's side, and has to bring it nearer.
fn swipe_to(tab: BrowserTab, target: Str, height: Int) {
  longest = F64(height) - 20.0
  var box = tab.bounding_box(target)
  while box.y < 0.0 or box.y + box.height > F64(height) {
    distance = ((F64(height) - box.height) / 2.0 - box.y).clamp(-longest, longest)
    swipe(tab, finger, (F64(height) - distance) / 2.0, distance)
    moved = tab.bounding_box(target)
    expect (moved.y - box.y) / distance > 0.1
    box = moved
  }
}

test "on a phone held sideways, swipes alone get past the tank to Release the larva" {
  set_time_limit(2m)
  (width, height) = sideways_phones[each(0..4)]
  tab = open_on_phone(none, width, height)
  swipe_to(tab, css("#tank"), height)
  swipe_to(tab, "Release the larva", height)
}

test "on a phone held sideways, swipes reach Frighten and then Resume, and make no current" {
  set_time_limit(2m)
  (width, height) = sideways_phones[each(0..4)]
  tab = open_on_phone(old_tank(:bocas, 3, 1970), width, height)
  before = tab.stored(:local, "colony")
  for target in [css("#tank"), "Frighten", "Resume"] { swipe_to(tab, target, height) }
  expect tab.stored(:local, "colony") == before
}

test "on a phone held sideways, a drag in the water makes a current, and doesn't scroll" {
  tab = open_on_phone(old_tank(:bocas, 3, 1970), 844, 390)
  swipe_to(tab, css("#tank"), 390)
  before = tank_box(tab)
  swipe(tab, 422.0, before.y + 200.0, -120.0)
  expect tank_box(tab) == before
  expect (tab.stored(:local, "colony") else "").contains(`"is_from_stroke":true`)
}

test "the tank keeps its size on a laptop, and on a phone held upright" {
  (width, height, size) = each((1280, 720, (784.0, 457.0)), (375, 667, (357.0, 208.0)))
  tab = open_saved(old_tank(:bocas, 3, 1970))
  tab.resize(width, height)
  expect (tank_box(tab).width.round(), tank_box(tab).height.round()) == size
}

// The worst place to be scrolled to has the tank in the middle of the window. The widths lie on
// both sides of the one at which the panel moves beside the tank.
test "in any window, the tank fits with its usual shape, and leaves room for a finger to scroll" {
  set_time_limit(2m)
  kept = each(none, some(old_tank(:bocas, 3, 1970)), some(new_line_at(2100)))
  tab = open_on_phone(kept, 320, 320)
  for width in [320, 480, 568, 667, 844, 895, 896, 1024, 1440, 2560] {
    for height in [320, 390, 480, 560, 720, 1200] {
      tab.resize(width, height)
      box = tank_box(tab)
      beside = max(box.x, F64(width) - box.x - box.width)
      above = (F64(height) - box.height) / 2.0
      is_whole = box.x >= 0.0 and box.x + box.width <= F64(width) and above >= 0.0
      has_shape = box.height.is_near(box.width * 560.0 / 960.0, 0.5)
      has_room = max(beside, above) >= finger
      expect (width, height, is_whole, has_shape, has_room) == (width, height, true, true, true)
    }
  }
}

// ---- Strokes

test "strokes sweep plankton down to a polyp, and cost no meals" {
  set_time_limit(2m)
  tab = start_game()
  wait(6s)
  for _ in 0..9 {
    point(tab, 454.0, 60.0)
    tab.pointer_down()
    point(tab, 454.0, 480.0)
    tab.pointer_up()
    wait_days(1)
  }

  expect meals(tab) == "5 meals" and tally(tab)[1] != "1"
}

test "a stroke that ends where it began, a right click and a canceled touch serve no meal" {
  tab = start_game()
  point(tab, 700.0, 100.0)
  tab.pointer_down()
  point(tab, 800.0, 100.0)
  point(tab, 700.0, 100.0)
  tab.pointer_up()
  tab.right_click(css("#tank"))
  tab.finger_down(css("#tank"), 700.0, 100.0)
  tab.cancel_touch()
  expect meals(tab) == "3 meals"
}

test "scrubbing over a medusa makes it reverse, and one stroke doesn't" {
  set_time_limit(2m)
  kept = well_kept_until(600)
  place = kept.center_of(0)
  (passes, stage) = each((1, "Medusa"), (6, "Shrinking"))
  tab = open_saved(kept)
  tab.click("Resume")
  point(tab, place.x, place.y - 60.0)
  tab.pointer_down()
  for pass in 0..passes {
    point(tab, place.x, place.y + if pass % 2 == 0 { 60.0 } else { -60.0 })
    wait(250ms)
  }

  tab.pointer_up()
  wait(1500ms)
  expect summary(tab).starts_with(stage)
}

// ---- Whether a tap follows an animal or serves a meal

fn followed_and_meals(tab: BrowserTab) -> (Text, Text) {
  (tab.texts(css(".portrait h2"))[0], meals(tab))
}

test "a tap on Luma's tentacles follows it, and one in open water serves the meal" {
  tab = open_saved(old_tank(:bocas, 3, 1970))
  tap_tank(tab, 515.0, 350.0)
  expect followed_and_meals(tab) == ("Luma", "1 meal")
  tap_tank(tab, 620.0, 440.0)
  expect followed_and_meals(tab) == ("Luma", "0 meals")
}

test "a tap on Pip's foot or gauge follows it, and then one on its head feeds it" {
  tab = open_saved(old_tank(:rapallo, 1, 2370))
  tap_tank(tab, 818.0, each(508.0, 522.0))
  expect followed_and_meals(tab) == ("Pip", "5 meals")
  tap_tank(tab, 818.0, 462.0)
  expect followed_and_meals(tab) == ("Pip", "4 meals")
}

test "a tap on the sand below Pip's gauge serves a meal" {
  tab = open_saved(old_tank(:rapallo, 1, 2370))
  tap_tank(tab, 818.0, 550.0)
  expect followed_and_meals(tab) == ("Nori", "4 meals")
}

test "a tap follows the animal that it landed on, though that has swum on meanwhile" {
  kept = old_tank(:bocas, 3, 1970)
  place = kept.center_of(pip)
  tab = open_saved(kept)
  point(tab, place.x, place.y)
  tab.pointer_down()
  tab.press("p")
  wait(3s)
  tab.pointer_up()
  expect followed_and_meals(tab) == ("Pip", "2 meals")
}

test "a double click on Carry on resumes the game once, and spends no meal" {
  tab = open_saved(old_tank(:bocas, 3, 1970))
  tab.double_click("Carry on")
  expect tab.is_visible("Pause") and followed_and_meals(tab) == ("Nori", "1 meal")
}

// Each of these is drawn over the tank, and goes when it's pressed.
const covers: List<Text> = ["Carry on", "Keep going", "Back to the tank", "Cancel", "Dismiss"]

fn showing(cover: Str) -> BrowserTab {
  kept = three_medusae([9000, 9000, 9000], tick: if cover == "Keep going" { 8640 } else { 402 })
  tab = open_saved(kept)
  tab.resize(880, 700)
  match cover {
    "Back to the tank" => {
      tab.scroll_by(css("h1"), 0.0, 180.0)
      tab.press("?")
    }
    "Cancel" => tab.click("Start over")
    "Dismiss" => {
      // This brings the notice of an empty pantry, and then puts the meals back.
      stocked = tab.stored(:local, "colony")
      for _ in 0..4 { tab.press("f") }
      tab.store(:local, "colony", stocked)
    }
    else => {}
  }

  tab
}

// The place is in the window, since the tank may have moved.
fn touch_tank_at(tab: BrowserTab, x: F64, y: F64) {
  glass = tab.bounding_box(css("#tank"))
  tab.finger_down(css("#tank"), x - glass.x, y - glass.y)
  tab.finger_up()
}

test "a double click or tap on any button over the tank doesn't reach the water, but a later tap does" {
  set_time_limit(2m)
  cover = covers[each(0..5)]
  tab = showing(cover)
  button = tab.bounding_box(cover)
  (x, y) = (button.x + button.width / 2.0, button.y + button.height / 2.0)
  if each(true, false) {
    tab.double_click(cover)
  } else {
    tab.tap(cover)
    wait(250ms)
    touch_tank_at(tab, x + 6.0, y + 4.0)
  }

  wait(600ms)
  expect followed_and_meals(tab) == ("Nori", "3 meals")
  touch_tank_at(tab, x, y)
  expect followed_and_meals(tab) == ("Nori", "2 meals")
}

test "a double click in the water serves two meals, even just after Carry on" {
  tab = open_saved(old_tank(:rapallo, 1, 2370))
  tab.click("Carry on")
  point(tab, 100.0, 400.0)
  tab.double_click(css("#tank"))
  expect followed_and_meals(tab) == ("Nori", "3 meals")
}

test "a tap on another animal follows it, and a second tap feeds it" {
  tab = start_game()
  wait(6s)
  tab.click("Feed Nori")
  wait(4500ms)
  tab.click("Pause")
  tab.click("Follow the next animal")
  expect summary(tab) == "Ephyra, 0 days old, bud of Nori"
  tap_first_polyp(tab)
  expect summary(tab) == "Polyp, 4 days old, the founder" and meals(tab) == "3 meals"
  tap_first_polyp(tab)
  expect meals(tab) == "2 meals"
}
