// Telling a polyp to swim off, as a player does it.
import test_tabs { css, open_tab, wait }
import ./helpers/page {
  doing, meals, open_saved, start_game, stored_tank, summary, tally, wait_days,
}
import ./helpers/tanks {
  left_alone_until, luma, new_line_at, old_tank, pip, varied_sea, well_kept_until, with_luma_at_sea,
}

with test_tabs

test "the button has a thin polyp swim off for no meal, and the keys work afterward" {
  tab = open_saved(new_line_at(100))
  expect doing(tab) == "Too thin to bud. It needs a meal."
  tab.click("Resume")
  tab.click("Swim off")
  wait(1s)
  expect summary(tab) == "Ephyra, 2 days old, the founder" and tab.is_disabled("Swim off")
  expect meals(tab) == "3 meals" and tally(tab)[1] == "1"
  expect tab.texts(css(".story p"))[0].ends_with("At 1 day it let go and swam.")
  tab.press("f")
  expect meals(tab) == "2 meals"
}

test "W twice in a pause tells just the followed polyp, and a reload doesn't lose that" {
  tab = open_saved(left_alone_until(2900, old_tank(:rapallo, 1, 2370)))
  tab.click("Follow Pip")
  tab.press("w")
  after_one = stored_tank(tab)
  tab.press("w")
  expect stored_tank(tab) == after_one
  tab.reload()
  expect summary(tab).starts_with("Polyp") and doing(tab) == "About to swim off."
  tab.click("Resume")
  wait(500ms)
  tab.click("Pause")
  expect summary(tab).starts_with("Ephyra") and meals(tab) == "5 meals"
  swimmer = stored_tank(tab).colony.animals[pip]
  swam = swimmer.chapters[swimmer.chapters.size - 1]
  expect (swimmer.born + swam.age, swam.reserves, swimmer.returns()) == (2901, 3772, 2)
  tab.click("Follow Nori")
  expect summary(tab).starts_with("Polyp") and doing(tab) == "Growing a swimmer."
}

test "a press in a running game outlasts a reload, shows in another tab and waits for a mild sea" {
  tab = open_saved(new_line_at(1385))
  other = open_tab("/")
  tab.click("Resume")
  wait(500ms)
  expect doing(tab) == "Waiting out the season."
  tab.click("Swim off")
  expect doing(other) == "It will swim off when the sea is mild again."
  tab.reload()
  tab.set_frame_rate(4)
  tab.click("Resume")
  wait(1s)
  expect doing(tab) == "It will swim off when the sea is mild again."
  wait_days(1)
  expect summary(tab).starts_with("Ephyra")
}

test "W on a larva isn't kept for the polyp that it becomes" {
  tab = start_game()
  expect tab.is_disabled("Swim off")
  tab.press("w")
  wait(4s)
  expect summary(tab) == "Polyp, 1 day old, the founder" and not tab.is_disabled("Swim off")
  wait_days(2)
  expect summary(tab) == "Polyp, 3 days old, the founder"
}

test "W does nothing to a medusa, one at sea or a dead polyp" {
  (kept, id, standing) = match each(0..3) {
    0 => (old_tank(:bocas, 3, 1970), luma, "Medusa")
    1 => (with_luma_at_sea(), luma, "At sea")
    else => (new_line_at(2000), 0, "Died")
  }

  tab = open_saved(kept, followed: Size(id))
  before = tab.stored(:local, "colony")
  tab.press("w")
  expect summary(tab).starts_with(standing) and tab.is_disabled("Swim off")
  expect tab.stored(:local, "colony") == before
}

test "the three buttons fit in one row at any width from 320 px up, even with a long name" {
  set_time_limit(2m)
  tab = open_saved(well_kept_until(12_000, seed: varied_sea), followed: 42)
  expect tab.texts(css(".care button")) == ["Feed Marin 2", "Frighten", "Swim off"]
  for width in 320..=1440 by 32 {
    tab.resize(width, 720)
    row = tab.bounding_box(css(".care"))
    buttons = tab.bounding_boxes(css(".care button"))
    is_inside = buttons.size == 3 and buttons.all(it => {
      it.y == row.y and it.height < 43.0 and it.x + it.width < row.x + row.width + 0.5
    })

    is_spilling = tab.overflows_horizontally(css("html, .portrait, .care button"))
    expect (width, is_inside, is_spilling) == (width, true, false)
  }
}

test "on a phone, a press doesn't move the buttons" {
  tab = open_saved(new_line_at(1000))
  tab.resize(each(320, 384), 900)
  before = tab.bounding_box(css(".care"))
  tab.press("w")
  expect doing(tab).starts_with("It will swim off") and tab.bounding_box(css(".care")) == before
}

test "the guide explains the choice, and lists its key" {
  tab = start_game()
  tab.click("Guide")
  for words in ["this childhood's buds", "waits out a hard one", "Tell a polyp to swim off early"] {
    expect tab.has_text(css(".guide"), words)
  }
}
