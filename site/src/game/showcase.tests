import test_tabs { css }
import ../helpers/page { open_page, wait_days }

with test_tabs

test "the colony on show while choosing runs by itself, and is never saved" {
  tab = open_page()
  wait_days(2)
  expect tab.texts(css(".now small"))[0] == "Spring, 6 days left"
  expect tab.stored(:local, "colony") is none
}
