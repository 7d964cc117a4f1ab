import test_tabs { css, wait }
import ../helpers/page { open_saved, start_game }
import ../helpers/tanks { luma, with_luma_at_sea }

with test_tabs

test "the biography on the page is the one that's saved" {
  tab = start_game()
  wait(6s)
  story = "Nori drifted in from the sea as a larva. At 1 day it settled on the floor as a polyp."
  expect tab.texts(css(".story p")) == [story]
  tab.click("Save as text")
  expect tab.downloads().map(file => (file.name, file.text()))
    == [("The life of Nori.txt", "The life of Nori\n\nFirst childhood\n{story}\n")]
}

test "the biography of one at sea ends on the tide, on the page and as saved text" {
  tab = open_saved(with_luma_at_sea(), followed: luma)
  last = "At 28 days old, in the fair seas of year 1, it rode the tide out to sea."
  expect (tab.texts(css(".story p")).last() else "").ends_with(last)
  tab.click("Save as text")
  expect tab.downloads()[0].text().ends_with("{last}\n")
}
