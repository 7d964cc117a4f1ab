// How the tank fits the window.
import test_tabs { BoundingBox, BrowserTab, css }
import ../helpers/page { open_on_phone, open_saved }
import ../helpers/tanks { new_line_at, old_tank }

with test_tabs

const finger = 44.0
const sideways_phones: List<(Int, Int)> = [(844, 390), (800, 360), (667, 375), (568, 320)]

fn tank_box(tab: BrowserTab) -> BoundingBox { tab.bounding_box(css("#tank")) }

// Slides a finger down the window, or up it if `distance` is negative.
fn swipe(tab: BrowserTab, x: F64, y: F64, distance: F64) {
  top = tab.bounding_box(css("html")).y
  tab.finger_down(css("html"), x, y - top)
  tab.finger_move(css("html"), x, y - top + distance)
  tab.finger_up()
}

// Swipes until the target is in the middle of the window. Each swipe begins a finger's width from
// the window's side, and has to bring it nearer.
fn swipe_to(tab: BrowserTab, target: Str, height: Int) {
  longest = F64(height) - 20.0
  var box = tab.bounding_box(target)
  while box.y < 0.0 or box.y + box.height > F64(height) {
    distance = ((F64(height) - box.height) / 2.0 - box.y).clamp(-longest, longest)
    swipe(tab, finger, (F64(height) - distance) / 2.0, distance)
    moved = tab.bounding_box(target)
    expect (moved.y - box.y) / distance > 0.1
    box = moved
  }
}

test "on a phone held sideways, swipes alone get past the tank to Release the larva" {
  set_time_limit(2m)
  (width, height) = sideways_phones[each(0..4)]
  tab = open_on_phone(none, width, height)
  swipe_to(tab, css("#tank"), height)
  swipe_to(tab, "Release the larva", height)
}

test "on a phone held sideways, swipes reach Frighten and then Resume, and make no current" {
  set_time_limit(2m)
  (width, height) = sideways_phones[each(0..4)]
  tab = open_on_phone(old_tank(:bocas, 3, 1970), width, height)
  before = tab.stored(:local, "colony")
  for target in [css("#tank"), "Frighten", "Resume"] { swipe_to(tab, target, height) }
  expect tab.stored(:local, "colony") == before
}

test "on a phone held sideways, a drag in the water makes a current, and doesn't scroll" {
  tab = open_on_phone(old_tank(:bocas, 3, 1970), 844, 390)
  swipe_to(tab, css("#tank"), 390)
  before = tank_box(tab)
  swipe(tab, 422.0, before.y + 200.0, -120.0)
  expect tank_box(tab) == before
  expect (tab.stored(:local, "colony") else "").contains(`"is_from_stroke":true`)
}

test "the tank keeps its size on a laptop, and on a phone held upright" {
  (width, height, size) = each((1280, 720, (784.0, 457.0)), (375, 667, (357.0, 208.0)))
  tab = open_saved(old_tank(:bocas, 3, 1970))
  tab.resize(width, height)
  expect (tank_box(tab).width.round(), tank_box(tab).height.round()) == size
}

// The worst place to be scrolled to has the tank in the middle of the window. The widths lie on
// both sides of the one at which the panel moves beside the tank.
test "in any window, the tank fits with its usual shape, and leaves room for a finger to scroll" {
  set_time_limit(2m)
  kept = each(none, some(old_tank(:bocas, 3, 1970)), some(new_line_at(2100)))
  tab = open_on_phone(kept, 320, 320)
  for width in [320, 480, 568, 667, 844, 895, 896, 1024, 1440, 2560] {
    for height in [320, 390, 480, 560, 720, 1200] {
      tab.resize(width, height)
      box = tank_box(tab)
      beside = max(box.x, F64(width) - box.x - box.width)
      above = (F64(height) - box.height) / 2.0
      is_whole = box.x >= 0.0 and box.x + box.width <= F64(width) and above >= 0.0
      has_shape = box.height.is_near(box.width * 560.0 / 960.0, 0.5)
      has_room = max(beside, above) >= finger
      expect (width, height, is_whole, has_shape, has_room) == (width, height, true, true, true)
    }
  }
}
