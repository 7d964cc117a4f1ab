// What the page makes of an animal that has gone to sea.
import test_tabs { css }
import ./helpers/page { meals, open_saved, summary, tally, wait_days }
import ./helpers/tanks { luma, with_luma_at_sea }

test "one at sea can be followed but not tended, and nothing says that it died" with test_tabs {
  tab = open_saved(with_luma_at_sea())
  tab.click("Follow Luma")
  expect tally(tab) == ["32 of 144", "8", "3"]
    and summary(tab) == "At sea, 28 days old, bud of Nori"
  expect tab.texts(css(".doing")) == ["Swimming free in the open sea."]
  expect tab.is_disabled("Feed Luma") and tab.is_disabled("Frighten")
  expect not tab.screen().lower_ascii().contains("died") and tab.count(css(".ended")) == 0

  before = tab.stored(:local, "colony")
  for key in ["f", "s", "shift+up"] { tab.press(key) }
  expect tab.stored(:local, "colony") == before and meals(tab) == "1 meal"
  tab.click("Resume")
  wait_days(1)
  expect summary(tab) == "At sea, 28 days old, bud of Nori" and tab.is_visible("Reserves 99%")
}

test "its biography ends on the tide, on the page and as saved text" with test_tabs {
  tab = open_saved(with_luma_at_sea(), followed: luma)
  last = "At 28 days old, in the fair seas of year 1, it rode the tide out to sea."
  expect (tab.texts(css(".story p")).last() else "").ends_with(last)
  tab.click("Save as text")
  expect tab.downloads()[0].text().ends_with("{last}\n")
}

test "the table lists it between the living and the dead" with test_tabs {
  // Pip is older than Luma, so it isn't their birth that puts Luma first.
  var kept = with_luma_at_sea()
  while kept.colony.animals[1].is_alive() { kept.pass_tick() }
  tab = open_saved(kept)
  living = kept.colony.living()
  expect tab.texts(css("tbody tr > :nth-child(3)"))[living - 1..living + 2]
    == ["Medusa", "At sea", "Died"]
  expect tab.texts(css("tbody tr > :first-child"))[living..living + 2] == ["Luma", "Pip"]
}
