import test_tabs { css, wait }
import ../helpers/page { hint_in, meals, open_saved, panel_in, summary, tally, wait_days }
import ../helpers/tanks { left_alone_until, luma, new_line_at, old_tank, well_kept_until }
import ../tank/tank { three_medusae }

with test_tabs

test "a hint's button finds the animal, which is then the one that's fed and remembered" {
  tab = open_saved(three_medusae([5000, 5000, 600]))
  expect tab.texts(css(".hint p")) == ["Luma is starving."]
  tab.click("Find Luma")
  tab.click("Feed Luma")
  tab.click("Resume")
  wait(1500ms)
  tab.click("Pause")
  tab.reload()
  expect summary(tab).ends_with("bud of Nori") and tab.is_visible("The life of Luma")
  expect tab.is_visible("It would reverse if it were frightened.") and meals(tab) == "2 meals"
}

test "a polyp that has had both buds is fed so that it can swim, and does" {
  set_time_limit(2m)
  tab = open_saved(left_alone_until(1620, well_kept_until(1619, seed: 0)))
  expect tab.is_visible("Reserves 27%") and tab.has_text(css(".story"), "It budded Wisp and Bree.")
  expect hint_in(tab)
    == "A polyp can't reach the plankton. Feed Nori so that it can swim, or press Swim off, which needs no meal."
  expect panel_in(tab) == ["Too thin to swim off by itself. It needs a meal.", "40% to swim off"]
  tab.click("Feed Nori")
  tab.click("Resume")
  wait(1s)
  expect panel_in(tab) == ["Getting ready to swim off.", "40% to swim off"]
  expect not hint_in(tab).contains("Nori")
  wait_days(1)
  expect summary(tab) == "Ephyra, 28 days old, the founder"
  expect tab.has_text(css(".story"), "It budded Wisp and Bree. At 28 days it let go and swam.")
}

test "in a full tank, a polyp with a bud still to come is promised none" {
  kept = well_kept_until(3179, seed: 0)
  expect kept.colony.animals[luma].buds == 1
  tab = open_saved(kept, followed: luma)
  expect tally(tab)[1] == "16" and meals(tab) == "1 meal" and tab.is_visible("Reserves 20%")
  expect hint_in(tab)
    == "A polyp can't reach the plankton. Feed Luma so that it can swim, or press Swim off, which needs no meal."
  expect panel_in(tab) == ["Too thin to swim off by itself. It needs a meal.", "40% to swim off"]
}

test "the hint passes over a polyp once it's told to swim off" {
  tab = open_saved(new_line_at(100))
  expect hint_in(tab)
    == "A polyp can't reach the plankton. Feed Nori, and it will bud swimmers that can."
  expect panel_in(tab) == ["Too thin to bud. It needs a meal.", "40% to bud"]
  tab.press("w")
  expect hint_in(tab).starts_with("The sea is mild.")
  expect panel_in(tab) == ["About to swim off.", "40% to reverse"]
  expect tab.texts(css(".prospect")) == ["The last living animal never goes to sea."]
}

test "the hint still names a starving polyp once it's told to swim off, and after it has gone" {
  tab = open_saved(new_line_at(1700))
  expect summary(tab).starts_with("Polyp") and tab.is_visible("Reserves 6%")
  expect hint_in(tab) == "Nori is starving."
  tab.press("w")
  expect panel_in(tab)[0] == "About to swim off." and hint_in(tab) == "Nori is starving."
  tab.click("Resume")
  wait(500ms)
  expect summary(tab) == "Ephyra, 28 days old, the founder"
  expect hint_in(tab) == "Nori is starving." and meals(tab) == "5 meals"
}

test "before a famine, the hint moves on with each press in a pause, and all four reverse" {
  tab = open_saved(old_tank(:rapallo, 0, 7910))
  names = ["Dot", "Juno", "Zell", "Nori 2"]
  for name in names {
    expect tab.has_text(css(".hint p"), "Frighten {name} while it has the reserves.")
    tab.click("Find {name}")
    tab.click("Frighten")
  }

  expect tab.texts(css(".hint p"))[0].starts_with("Famine in 1 day.")
  tab.click("Resume")
  wait_days(1)
  tab.click("Pause")
  for name in names {
    tab.click("Follow {name}")
    expect summary(tab).starts_with("Shrinking")
  }
}

test "the hint names the older of two that are ready, and moves on when it's frightened" {
  tab = open_saved(old_tank(:bocas, 3, 1970), followed: luma)
  expect tab.texts(css(".hint p")) == [
    "Nori would score 1 point at sea. Lift it to the surface: drag up through it, or follow it and press Shift and Up.",
  ]
  tab.click("Find Nori")
  tab.click("Frighten")
  expect tab.has_text(css(".hint p"), "Luma would score 1 point at sea.")
}

test "at high tide, the hint still says to frighten Dot, or warns of the heatwave if none is ready" {
  (tick, words) =
    each((7910, "Frighten Dot while it has the reserves."), (700, "Heatwave in 1 day."))
  expect open_saved(old_tank(:rapallo, 0, tick)).has_text(css(".hint p"), words)
}
