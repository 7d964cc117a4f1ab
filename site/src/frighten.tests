// The status, the hints and the Frighten button all speak of one thing, so they're tested together.
import test_tabs { css }
import ./helpers/page { open_saved, summary, wait_days }
import ./helpers/tanks { miso, old_tank, promise, warning }
import ./tank/tank { three_medusae, with_empty_pantry }

test "the button and the key each keep the promise on the page" with test_tabs {
  tab = open_saved(old_tank(:rapallo, 0, 7910), followed: 9)
  expect tab.texts(css(".doing")) == [promise] and tab.has_text(css(".hint"), "Frighten Dot")
  if each(true, false) { tab.click("Frighten") } else { tab.press("s") }
  tab.reload()
  tab.click("Resume")
  wait_days(1)
  expect summary(tab).starts_with("Shrinking")
}

test "with an empty pantry, Miso can still be frightened, but no hint says to" with test_tabs {
  tab = open_saved(with_empty_pantry(old_tank(:rapallo, 1, 2370)), followed: miso)
  expect tab.texts(css(".doing")) == [warning] and tab.is_enabled("Frighten")
  expect tab.texts(css(".hint p"))
    == ["Polyps burn almost nothing, and won't bud until the sea is mild again."]
}

test "before a famine, the hint moves on with each press in a pause, and all four reverse"
    with test_tabs {
  tab = open_saved(old_tank(:rapallo, 0, 7910))
  names = ["Dot", "Juno", "Zell", "Nori 2"]
  for name in names {
    expect tab.has_text(css(".hint p"), "Frighten {name} while it has the reserves.")
    tab.click("Find {name}")
    tab.click("Frighten")
  }

  expect tab.texts(css(".hint p"))[0].starts_with("Famine in 1 day.")
  tab.click("Resume")
  wait_days(1)
  tab.click("Pause")
  for name in names {
    tab.click("Follow {name}")
    expect summary(tab).starts_with("Shrinking")
  }
}

test "on the narrowest phone, the buttons stay put as the promise turns to the warning"
    with test_tabs {
  tab = open_saved(three_medusae([9000, 4100, 9000]))
  tab.resize(320, 900)
  before = tab.bounding_box(css(".care"))
  expect tab.texts(css(".doing")) == [promise]
  tab.click("Follow the next animal")
  expect tab.texts(css(".doing")) == [warning] and tab.bounding_box(css(".care")) == before
}
