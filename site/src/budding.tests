// What the hint and the panel say of a polyp's buds, and what then comes of the meal.
import test_tabs { BrowserTab, css, wait }
import ./playing {
  left_alone_until, meals, new_line_at, open_saved, summary, tally, wait_days, well_kept_until,
}
import ./tank/tank { Tank }

const nori = 0
const luma = 2

fn hint_in(tab: BrowserTab) -> Text { tab.texts(css(".hint p"))[0] }

// The status, and what the panel says that the reserves are for.
fn panel_in(tab: BrowserTab) -> List<Text> { tab.texts(css(".doing, .reading .muted"))[..2] }

test "a polyp that has had both buds is fed so that it can swim, and does" with test_tabs {
  set_time_limit(2m)
  tab = open_saved(left_alone_until(1620, well_kept_until(1619, seed: 0)))
  expect tab.is_visible("Reserves 27%") and tab.has_text(css(".story"), "It budded Wisp and Bree.")
  expect hint_in(tab)
    == "A polyp can't reach the plankton. Feed Nori so that it can swim, or press Swim off, which needs no meal."
  expect panel_in(tab) == ["Too thin to swim off by itself. It needs a meal.", "40% to swim off"]
  tab.click("Feed Nori")
  tab.click("Resume")
  wait(1s)
  expect panel_in(tab) == ["Getting ready to swim off.", "40% to swim off"]
  expect not hint_in(tab).contains("Nori")
  wait_days(1)
  expect summary(tab) == "Ephyra, 28 days old, the founder"
  expect tab.has_text(css(".story"), "It budded Wisp and Bree. At 28 days it let go and swam.")
}

test "in a full tank, a polyp with a bud still to come is promised none" with test_tabs {
  kept = well_kept_until(3179, seed: 0)
  expect kept.colony.animals[luma].buds == 1
  tab = open_saved(kept, followed: luma)
  expect tally(tab)[1] == "16" and meals(tab) == "1 meal" and tab.is_visible("Reserves 20%")
  expect hint_in(tab)
    == "A polyp can't reach the plankton. Feed Luma so that it can swim, or press Swim off, which needs no meal."
  expect panel_in(tab) == ["Too thin to swim off by itself. It needs a meal.", "40% to swim off"]
}

test "the hint passes over a polyp once it's told to swim off" with test_tabs {
  tab = open_saved(new_line_at(100))
  expect hint_in(tab)
    == "A polyp can't reach the plankton. Feed Nori, and it will bud swimmers that can."
  expect panel_in(tab) == ["Too thin to bud. It needs a meal.", "40% to bud"]
  tab.press("w")
  expect hint_in(tab).starts_with("The sea is mild.")
  expect panel_in(tab) == ["About to swim off.", "40% to reverse"]
  expect tab.texts(css(".prospect")) == ["The last living animal never goes to sea."]
}
