// What the hint and the panel say of a polyp's buds, and what then comes of the meal.
import test_tabs { css, wait }
import ./helpers/page { hint_in, meals, open_saved, panel_in, summary, tally, wait_days }
import ./helpers/tanks { left_alone_until, luma, new_line_at, old_tank, well_kept_until }

test "a polyp that has had both buds is fed so that it can swim, and does" with test_tabs {
  set_time_limit(2m)
  tab = open_saved(left_alone_until(1620, well_kept_until(1619, seed: 0)))
  expect tab.is_visible("Reserves 27%") and tab.has_text(css(".story"), "It budded Wisp and Bree.")
  expect hint_in(tab)
    == "A polyp can't reach the plankton. Feed Nori so that it can swim, or press Swim off, which needs no meal."
  expect panel_in(tab) == ["Too thin to swim off by itself. It needs a meal.", "40% to swim off"]
  tab.click("Feed Nori")
  tab.click("Resume")
  wait(1s)
  expect panel_in(tab) == ["Getting ready to swim off.", "40% to swim off"]
  expect not hint_in(tab).contains("Nori")
  wait_days(1)
  expect summary(tab) == "Ephyra, 28 days old, the founder"
  expect tab.has_text(css(".story"), "It budded Wisp and Bree. At 28 days it let go and swam.")
}

test "in a full tank, a polyp with a bud still to come is promised none" with test_tabs {
  kept = well_kept_until(3179, seed: 0)
  expect kept.colony.animals[luma].buds == 1
  tab = open_saved(kept, followed: luma)
  expect tally(tab)[1] == "16" and meals(tab) == "1 meal" and tab.is_visible("Reserves 20%")
  expect hint_in(tab)
    == "A polyp can't reach the plankton. Feed Luma so that it can swim, or press Swim off, which needs no meal."
  expect panel_in(tab) == ["Too thin to swim off by itself. It needs a meal.", "40% to swim off"]
}

test "the hint passes over a polyp once it's told to swim off" with test_tabs {
  tab = open_saved(new_line_at(100))
  expect hint_in(tab)
    == "A polyp can't reach the plankton. Feed Nori, and it will bud swimmers that can."
  expect panel_in(tab) == ["Too thin to bud. It needs a meal.", "40% to bud"]
  tab.press("w")
  expect hint_in(tab).starts_with("The sea is mild.")
  expect panel_in(tab) == ["About to swim off.", "40% to reverse"]
  expect tab.texts(css(".prospect")) == ["The last living animal never goes to sea."]
}

test "in a famine, Tavi and Cove both wait, and each meter says what its 40% is for"
    with test_tabs {
  tab = open_saved(left_alone_until(7930, old_tank(:rapallo, 0, 7910)))
  tab.click("Follow Tavi")
  expect panel_in(tab) == ["Waiting out the season.", "40% to swim off"]
  tab.click("Follow Cove")
  expect panel_in(tab) == ["Waiting out the season.", "40% to bud"]
  tab.press("w")
  expect panel_in(tab) == ["It will swim off when the sea is mild again.", "40% to reverse"]
}

test "the hint still names a starving polyp once it's told to swim off, and after it has gone"
    with test_tabs {
  tab = open_saved(new_line_at(1700))
  expect summary(tab).starts_with("Polyp") and tab.is_visible("Reserves 6%")
  expect hint_in(tab) == "Nori is starving."
  tab.press("w")
  expect panel_in(tab)[0] == "About to swim off." and hint_in(tab) == "Nori is starving."
  tab.click("Resume")
  wait(500ms)
  expect summary(tab) == "Ephyra, 28 days old, the founder"
  expect hint_in(tab) == "Nori is starving." and meals(tab) == "5 meals"
}
