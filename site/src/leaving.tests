// Sending a medusa out on the tide, as a player does it.
import test_tabs { BrowserTab, css, wait }
import ./helpers/page { color_in_tank, open_saved, point, prospect, summary, tally, wait_days }
import ./helpers/tanks { lift, luma, old_tank }
import ./tank/tank { Tank, at_the_surface }

with test_tabs

test "Shift and Up send Luma, which is announced, and a reload doesn't bring it back" {
  set_time_limit(2m)
  tab = open_saved(old_tank(:bocas, 3, 1970), followed: luma)
  tab.click("Resume")
  for quarter in 0..19 {
    if summary(tab).starts_with("At sea") { break }
    if quarter % 4 == 0 { tab.press("shift+up") }
    wait(250ms)
  }

  expect tab.texts(css(".toast")).size == 1
  expect tab.is_visible("Luma rode the tide out to sea, for 1 point.")
  as_it_left = summary(tab)
  expect as_it_left.starts_with("At sea")
  tab.reload()
  expect summary(tab) == as_it_left
  tab.click("Resume")
  wait_days(1)
  tab.click("Pause")
  tab.reload()
  expect summary(tab) == as_it_left and tally(tab)[1..] == ["8", "3"]
  expect tab.has_text(css(".story"), "in the fair seas of year 1, it rode the tide out to sea.")
  expect tab.is_disabled("Feed Luma") and tab.is_disabled("Frighten")
}

test "a drag sends one that isn't being followed, and that's announced too" {
  tab = open_saved(at_the_surface([(0, 9000), (3, 9000)]))
  point(tab, 290.0, 300.0)
  tab.pointer_down()
  point(tab, 290.0, 10.0)
  tab.pointer_up()
  tab.click("Resume")
  wait(500ms)
  expect tab.is_visible("Pip rode the tide out to sea, for 3 points.")
  expect prospect(tab) == "The last living animal never goes to sea."
}

// The ids of the animals that have the ring of a ready one.
fn marked(kept: Tank) -> List<Size> {
  tab = open_saved(kept)
  wait(500ms)
  kept.living_ids().filter(id => {
    place = kept.center_of(id)
    [-38.0, 38.0].all(side => {
      ring = color_in_tank(tab, place.x + side, place.y)
      ring.r < 190 and ring.g > 220 and ring.b > 235
    })
  })
}

test "the ready are marked in the tank at high tide, and nobody else" {
  set_time_limit(2m)
  match each(0..4) {
    0 => expect marked(old_tank(:bocas, 3, 1970)) == [0, luma]
    1 => expect marked(old_tank(:rapallo, 0, 700)).is_empty()
    2 => expect marked(at_the_surface([(1, 9000), (1, 5999)], tick: 2159)) == [0]
    else => expect marked(at_the_surface([(1, 9000), (1, 5999)], tick: 2160)).is_empty()
  }
}

test "the surface is bright and open from the tide's first tick to its last" {
  (tick, is_open) = each((1919, false), (1920, true), (2159, true), (2160, false))
  tab = open_saved(at_the_surface([(0, 9000)], tick: tick))
  wait(500ms)
  expect (color_in_tank(tab, 760.0, 4.0).g > 190) == is_open
}

// A medusa is known by its red stomach, which shows even through the open surface.
fn has_medusa_at(tab: BrowserTab, x: F64, y: F64) -> Bool { color_in_tank(tab, x, y).r > 170 }

test "one that has left is seen swimming away, and is then out of sight" {
  var kept = at_the_surface([(1, 9000), (0, 9000), (0, 9000)])
  lift(edit kept, 0)
  kept.pass_tick()
  start = kept.center_of(0)
  ticks = each(0, 35, 70)
  for _ in 0..ticks { kept.pass_tick() }
  tab = open_saved(kept)
  wait(500ms)
  expect has_medusa_at(tab, start.x, start.y - 8.0) == (ticks == 0)
  expect has_medusa_at(tab, start.x + 114.0, start.y - 32.0) == (ticks == 35)
}

// How many notices overlap any of these, or aren't wholly in the window.
fn misplaced_notices(tab: BrowserTab, kept_clear: Str, width: Int, height: Int) -> Int {
  boxes = tab.bounding_boxes(css(kept_clear))
  expect not boxes.is_empty()
  tab.bounding_boxes(css(".toast")).count(it => {
    (right, bottom) = (it.x + it.width, it.y + it.height)
    it.x < 0.0 or it.y < 0.0 or right > F64(width) or bottom > F64(height) or boxes.any(box => {
      it.x < box.x + box.width and box.x < right and it.y < box.y + box.height and box.y < bottom
    })
  })
}

test "on a laptop, neither Luma's notice nor three at once cover the buttons or the hint" {
  set_time_limit(2m)
  tab = open_saved(old_tank(:bocas, 3, 1970))
  tab.resize(1280, 720)
  tab.click("Resume")
  for quarter in 0..40 {
    if tab.count(css(".toast")) == 2 { break }
    if quarter % 4 == 0 {
      for name in ["Nori", "Luma"] {
        tab.click("Follow {name}")
        tab.press("shift+up")
      }
    }

    wait(250ms)
  }

  tab.click("Follow Wisp")
  tab.click("Pause")
  expect tab.is_visible("Luma rode the tide out to sea, for 1 point.")
  buttons = ".portrait button, .buttons"
  expect misplaced_notices(tab, "{buttons}, .pantry, .hint", 1280, 720) == 0

  for _ in 0..3 { tab.press("f") }
  for (width, height) in [(1280, 720), (896, 600), (1024, 768), (1280, 600), (1920, 1080)] {
    tab.resize(width, height)
    expect tab.count(css(".toast")) == 3
    expect (width, misplaced_notices(tab, buttons, width, height)) == (width, 0)
  }
}
