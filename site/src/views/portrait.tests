import test_tabs { css, wait }
import ../helpers/page {
  doing, meals, open_saved, panel_in, prospect, start_game, start_with_swimmers, summary, tally,
  wait_days,
}
import ../helpers/tanks {
  left_alone_until, luma, miso, new_line_at, old_tank, promise, varied_sea, warning,
  well_kept_until, with_luma_at_sea,
}
import ../tank/tank { at_the_surface, three_medusae, with_empty_pantry }

with test_tabs

test "the portrait shows the chosen founder's genes, and its levels" {
  tab = start_game(founder: "Bocas")
  wait(6s)
  expect summary(tab) == "Polyp, 2 days old, the founder"
  expect tab.texts(css(".gene")) == ["Speed ●●●", "Thrift ●○○", "Calm ●●●"]
  expect tab.texts(css(".reading > *"))
    == ["Reserves 37%", "40% to bud", "Stress 0%", "70% to reverse"]
  expect tab.is_visible("Too thin to bud. It needs a meal.")
  expect tab.is_disabled("Frighten") and tab.is_disabled("Follow the next animal")
  tab.click("Feed Nori")
  wait(1s)
  expect tab.is_visible("Growing a swimmer.")
}

test "a frightened medusa grows young, and is older for it" {
  set_time_limit(2m)
  tab = start_with_swimmers()
  expect summary(tab) == "Medusa, 10 days old, the founder"
  expect tab.is_visible("It would reverse if it were frightened.")
  tab.click("Frighten")
  wait_days(1)
  expect summary(tab) == "Shrinking, 11 days old, the founder"
  expect tab.has_text(css(".stress strong"), "Stress 7")
  wait_days(3)
  expect summary(tab) == "Polyp, 14 days old, the founder"
  expect tab.count(css("figure polyline")) == 7 and tab.count(css("polyline.stage-polyp")) == 2
  expect tab.texts(css("figure .now text")) == ["Polyp"]
}

test "the arrow goes round the living, and a bud shows its parent's genes" {
  set_time_limit(2m)
  tab = start_with_swimmers()
  for expected in ["Pip", "Luma", "Nori"] {
    tab.click("Follow the next animal")
    expect tab.texts(css(".portrait h2")) == [expected]
    expect tab.texts(css(".pips")) == ["●●○", "●●●", "●●○"]
  }
}

test "a meal that's served to the larva is there for it when it has settled" {
  tab = start_game()
  tab.click("Feed Nori")
  wait(5s)
  expect meals(tab) == "2 meals" and tab.texts(css(".doing")) == ["Growing a swimmer."]
}

// ---- A polyp's buds, and Swim off

test "in a famine, Tavi and Cove both wait, and each meter says what its 40% is for" {
  tab = open_saved(left_alone_until(7930, old_tank(:rapallo, 0, 7910)))
  tab.click("Follow Tavi")
  expect panel_in(tab) == ["Waiting out the season.", "40% to swim off"]
  tab.click("Follow Cove")
  expect panel_in(tab) == ["Waiting out the season.", "40% to bud"]
  tab.press("w")
  expect panel_in(tab) == ["It will swim off when the sea is mild again.", "40% to reverse"]
}

test "the button has a thin polyp swim off for no meal, and the keys work afterward" {
  tab = open_saved(new_line_at(100))
  expect doing(tab) == "Too thin to bud. It needs a meal."
  tab.click("Resume")
  tab.click("Swim off")
  wait(1s)
  expect summary(tab) == "Ephyra, 2 days old, the founder" and tab.is_disabled("Swim off")
  expect meals(tab) == "3 meals" and tally(tab)[1] == "1"
  expect tab.texts(css(".story p"))[0].ends_with("At 1 day it let go and swam.")
  tab.press("f")
  expect meals(tab) == "2 meals"
}

test "W on a larva isn't kept for the polyp that it becomes" {
  tab = start_game()
  expect tab.is_disabled("Swim off")
  tab.press("w")
  wait(4s)
  expect summary(tab) == "Polyp, 1 day old, the founder" and not tab.is_disabled("Swim off")
  wait_days(2)
  expect summary(tab) == "Polyp, 3 days old, the founder"
}

test "W does nothing to a medusa, one at sea or a dead polyp" {
  (kept, id, standing) = match each(0..3) {
    0 => (old_tank(:bocas, 3, 1970), luma, "Medusa")
    1 => (with_luma_at_sea(), luma, "At sea")
    else => (new_line_at(2000), 0, "Died")
  }

  tab = open_saved(kept, followed: Size(id))
  before = tab.stored(:local, "colony")
  tab.press("w")
  expect summary(tab).starts_with(standing) and tab.is_disabled("Swim off")
  expect tab.stored(:local, "colony") == before
}

// ---- The promise of a reversal

test "the button and the key each keep the promise on the page" {
  tab = open_saved(old_tank(:rapallo, 0, 7910), followed: 9)
  expect tab.texts(css(".doing")) == [promise] and tab.has_text(css(".hint"), "Frighten Dot")
  if each(true, false) { tab.click("Frighten") } else { tab.press("s") }
  tab.reload()
  tab.click("Resume")
  wait_days(1)
  expect summary(tab).starts_with("Shrinking")
}

test "with an empty pantry, Miso can still be frightened, but no hint says to" {
  tab = open_saved(with_empty_pantry(old_tank(:rapallo, 1, 2370)), followed: miso)
  expect tab.texts(css(".doing")) == [warning] and tab.is_enabled("Frighten")
  expect tab.texts(css(".hint p"))
    == ["Polyps burn almost nothing, and won't bud until the sea is mild again."]
}

test "a medusa that's too thin doesn't reverse when it's frightened, and says why" {
  tab = open_saved(three_medusae([2000, 9988, 9988]))
  tab.click("Frighten")
  tab.click("Resume")
  wait_days(1)
  expect summary(tab) == "Medusa, 7 days old, the founder"
  expect tab.texts(css(".doing")) == ["Frightened, but too thin to reverse."]
}

// ---- The tide, and those that have gone

test "each medusa's panel says what it would score or what it lacks, beside its status" {
  tab = open_saved(old_tank(:bocas, 3, 1970))
  for (name, words) in [
    ("Pip", "To go to sea, it needs 60% in reserve."),
    ("Wisp", "To go to sea, it needs a return to youth."),
    ("Luma", "Ready for the tide. It would score 1 point."),
  ] {
    tab.click("Follow {name}")
    expect prospect(tab) == words
  }

  expect tab.texts(css(".doing")) == ["It would reverse if it were frightened."]
  tab.click("Frighten")
  expect prospect(tab) == "To go to sea, it needs its fright to pass."
}

test "the last living animal's panel says that it never goes to sea, at any stage" {
  expect prospect(start_game()) == "The last living animal never goes to sea."
}

test "one at sea can be followed but not tended, and nothing says that it died" {
  tab = open_saved(with_luma_at_sea())
  tab.click("Follow Luma")
  expect tally(tab) == ["32 of 144", "8", "3"]
    and summary(tab) == "At sea, 28 days old, bud of Nori"
  expect tab.texts(css(".doing")) == ["Swimming free in the open sea."]
  expect tab.is_disabled("Feed Luma") and tab.is_disabled("Frighten")
  expect not tab.screen().lower_ascii().contains("died") and tab.count(css(".ended")) == 0

  before = tab.stored(:local, "colony")
  for key in ["f", "s", "shift+up"] { tab.press(key) }
  expect tab.stored(:local, "colony") == before and meals(tab) == "1 meal"
  tab.click("Resume")
  wait_days(1)
  expect summary(tab) == "At sea, 28 days old, bud of Nori" and tab.is_visible("Reserves 99%")
}

test "a dead animal can be read about, but not fed" {
  kept = well_kept_until(6000)
  dead = kept.colony.animals.find_where(animal => animal.reserves == 0) else panic("none died")
  tab = open_saved(kept, followed: dead)
  expect summary(tab).starts_with("Died, ") and tab.has_text(css(".story"), "It died as ")
  expect tab.is_disabled(css(".care .primary")) and tab.is_disabled("Frighten")
  tab.click("Follow the next animal")
  expect tab.is_enabled(css(".care .primary"))
}

// ---- Layout

test "the three buttons fit in one row at any width from 320 px up, even with a long name" {
  set_time_limit(2m)
  tab = open_saved(well_kept_until(12_000, seed: varied_sea), followed: 42)
  expect tab.texts(css(".care button")) == ["Feed Marin 2", "Frighten", "Swim off"]
  for width in 320..=1440 by 32 {
    tab.resize(width, 720)
    row = tab.bounding_box(css(".care"))
    buttons = tab.bounding_boxes(css(".care button"))
    is_inside = buttons.size == 3 and buttons.all(it => {
      it.y == row.y and it.height < 43.0 and it.x + it.width < row.x + row.width + 0.5
    })

    is_spilling = tab.overflows_horizontally(css("html, .portrait, .care button"))
    expect (width, is_inside, is_spilling) == (width, true, false)
  }
}

test "on a phone, a press doesn't move the buttons" {
  tab = open_saved(new_line_at(1000))
  tab.resize(each(320, 384), 900)
  before = tab.bounding_box(css(".care"))
  tab.press("w")
  expect doing(tab).starts_with("It will swim off") and tab.bounding_box(css(".care")) == before
}

test "on the narrowest phone, the buttons stay put as the promise turns to the warning" {
  tab = open_saved(three_medusae([9000, 4100, 9000]))
  tab.resize(320, 900)
  before = tab.bounding_box(css(".care"))
  expect tab.texts(css(".doing")) == [promise]
  tab.click("Follow the next animal")
  expect tab.texts(css(".doing")) == [warning] and tab.bounding_box(css(".care")) == before
}

test "on the narrowest phone, the buttons stay put however much a medusa lacks" {
  tab = open_saved(at_the_surface([(1, 9000), (0, 5000)]))
  tab.resize(320, 900)
  before = tab.bounding_box(css(".care"))
  tab.click("Follow the next animal")
  tab.press("s")
  expect prospect(tab).ends_with("in reserve and its fright to pass.")
  expect tab.bounding_box(css(".care")) == before
}
