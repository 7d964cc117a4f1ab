import test_tabs { BrowserTab, css, wait }
import ../helpers/page {
  meals, open_saved, point, prospect, start_game, summary, tally, tap_tank, wait_days,
}
import ../helpers/tanks { luma, old_tank }
import ../tank/tank { at_the_surface }

with test_tabs

test "Shift and Up send Luma, which is announced, and a reload doesn't bring it back" {
  set_time_limit(2m)
  tab = open_saved(old_tank(:bocas, 3, 1970), followed: luma)
  tab.click("Resume")
  for quarter in 0..19 {
    if summary(tab).starts_with("At sea") { break }
    if quarter % 4 == 0 { tab.press("shift+up") }
    wait(250ms)
  }

  expect tab.texts(css(".toast")).size == 1
  expect tab.is_visible("Luma rode the tide out to sea, for 1 point.")
  as_it_left = summary(tab)
  expect as_it_left.starts_with("At sea")
  tab.reload()
  expect summary(tab) == as_it_left
  tab.click("Resume")
  wait_days(1)
  tab.click("Pause")
  tab.reload()
  expect summary(tab) == as_it_left and tally(tab)[1..] == ["8", "3"]
  expect tab.has_text(css(".story"), "in the fair seas of year 1, it rode the tide out to sea.")
  expect tab.is_disabled("Feed Luma") and tab.is_disabled("Frighten")
}

test "a drag sends one that isn't being followed, and that's announced too" {
  tab = open_saved(at_the_surface([(0, 9000), (3, 9000)]))
  point(tab, 290.0, 300.0)
  tab.pointer_down()
  point(tab, 290.0, 10.0)
  tab.pointer_up()
  tab.click("Resume")
  wait(500ms)
  expect tab.is_visible("Pip rode the tide out to sea, for 3 points.")
  expect prospect(tab) == "The last living animal never goes to sea."
}

// How many notices overlap any of these, or aren't wholly in the window.
fn misplaced_notices(tab: BrowserTab, kept_clear: Str, width: Int, height: Int) -> Int {
  boxes = tab.bounding_boxes(css(kept_clear))
  expect not boxes.is_empty()
  tab.bounding_boxes(css(".toast")).count(it => {
    (right, bottom) = (it.x + it.width, it.y + it.height)
    it.x < 0.0 or it.y < 0.0 or right > F64(width) or bottom > F64(height) or boxes.any(box => {
      it.x < box.x + box.width and box.x < right and it.y < box.y + box.height and box.y < bottom
    })
  })
}

test "on a laptop, neither Luma's notice nor three at once cover the buttons or the hint" {
  set_time_limit(2m)
  tab = open_saved(old_tank(:bocas, 3, 1970))
  tab.resize(1280, 720)
  tab.click("Resume")
  for quarter in 0..40 {
    if tab.count(css(".toast")) == 2 { break }
    if quarter % 4 == 0 {
      for name in ["Nori", "Luma"] {
        tab.click("Follow {name}")
        tab.press("shift+up")
      }
    }

    wait(250ms)
  }

  tab.click("Follow Wisp")
  tab.click("Pause")
  expect tab.is_visible("Luma rode the tide out to sea, for 1 point.")
  buttons = ".portrait button, .buttons"
  expect misplaced_notices(tab, "{buttons}, .pantry, .hint", 1280, 720) == 0

  for _ in 0..3 { tab.press("f") }
  for (width, height) in [(1280, 720), (896, 600), (1024, 768), (1280, 600), (1920, 1080)] {
    tab.resize(width, height)
    expect tab.count(css(".toast")) == 3
    expect (width, misplaced_notices(tab, buttons, width, height)) == (width, 0)
  }
}

test "an empty pantry says so" {
  tab = start_game()
  for _ in 0..3 { tap_tank(tab, 800.0, 100.0) }
  expect meals(tab) == "0 meals" and tab.count(css(".toast")) == 0
  tap_tank(tab, 800.0, 100.0)
  expect tab.is_visible("The pantry is empty. A meal hatches every three days.")
}
