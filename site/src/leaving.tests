// Sending a medusa out on the tide, as a player does it.
import test_tabs { BrowserTab, css, wait }
import ./playing { old_tank, open_saved, point, start_game, summary, tally, wait_days }
import ./tank/tank { at_the_surface }

with test_tabs

const luma = 2

fn prospect(tab: BrowserTab) -> Text { tab.texts(css(".prospect"))[0] }

test "each medusa's panel says what it would score or what it lacks, beside its status" {
  tab = open_saved(old_tank(:bocas, 3, 1970))
  for (name, words) in [
    ("Pip", "To go to sea, it needs 60% in reserve."),
    ("Wisp", "To go to sea, it needs a return to youth."),
    ("Luma", "Ready for the tide. It would score 1 point."),
  ] {
    tab.click("Follow {name}")
    expect prospect(tab) == words
  }

  expect tab.texts(css(".doing")) == ["It would reverse if it were frightened."]
  tab.click("Frighten")
  expect prospect(tab) == "To go to sea, it needs its fright to pass."
}

test "the last living animal's panel says that it never leaves, at any stage" {
  expect prospect(start_game()) == "The last living animal never leaves."
}

test "Shift and Up send Luma, which is announced, and a reload doesn't bring it back" {
  set_time_limit(2m)
  tab = open_saved(old_tank(:bocas, 3, 1970), followed: luma)
  tab.click("Resume")
  for quarter in 0..19 {
    if summary(tab).starts_with("At sea") { break }
    if quarter % 4 == 0 { tab.press("shift+up") }
    wait(250ms)
  }

  expect tab.texts(css(".toast")).size == 1
  expect tab.is_visible("Luma rode the tide out to sea, for 1 point.")
  as_it_left = summary(tab)
  expect as_it_left.starts_with("At sea")
  tab.reload()
  expect summary(tab) == as_it_left
  tab.click("Resume")
  wait_days(1)
  tab.click("Pause")
  tab.reload()
  expect summary(tab) == as_it_left and tally(tab)[1..] == ["8", "3"]
  expect tab.has_text(css(".story"), "in the fair seas of year 1, it rode the tide out to sea.")
  expect tab.is_disabled("Feed Luma") and tab.is_disabled("Frighten")
}

test "a drag sends one that isn't being followed, and that's announced too" {
  tab = open_saved(at_the_surface([(0, 9000), (3, 9000)]))
  point(tab, 290.0, 300.0)
  tab.pointer_down()
  point(tab, 290.0, 10.0)
  tab.pointer_up()
  tab.click("Resume")
  wait(500ms)
  expect tab.is_visible("Pip rode the tide out to sea, for 3 points.")
  expect prospect(tab) == "The last living animal never leaves."
}

test "on the narrowest phone, the buttons stay put however much a medusa lacks" {
  tab = open_saved(at_the_surface([(1, 9000), (0, 5000)]))
  tab.resize(320, 900)
  before = tab.bounding_box(css(".care"))
  tab.click("Follow the next animal")
  tab.press("s")
  expect prospect(tab).ends_with("in reserve and its fright to pass.")
  expect tab.bounding_box(css(".care")) == before
}
