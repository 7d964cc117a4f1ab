import test_tabs { BrowserTab, css, wait }
import ../helpers/page { open_saved, start_game, wait_days }
import ../helpers/tanks { old_tank, varied_sea, well_kept_until }

with test_tabs

// The forecast never breaks a word, so one that doesn't fit spills out of its line or its cell.
fn words_fit(tab: BrowserTab) -> Bool {
  not tab.overflows_horizontally(css("ol li, ol li > *, .tide"))
}

test "the storms' outlook fits its cell at 900 px, and the heatwave's name at 320 px" {
  (seed, tick, width, words) =
    each((6, 3700, 900, "Swimmers are battered"), (0, 700, 320, "Heatwave"))
  tab = open_saved(old_tank(:rapallo, seed, tick))
  tab.resize(width, 800)
  expect tab.is_visible(words) and words_fit(tab)
}

// Between them, these forecasts have every weather, and the longest lines about the days left. A
// short window only gives the page a width that a narrower one would.
test "every weather's words fit their cell, at any width from 320 px up" {
  set_time_limit(2m)
  tab = open_saved(well_kept_until(720 * each(1, 6), seed: varied_sea))
  for width in 320..=1440 by 16 {
    tab.resize(width, 1200)
    expect (width, words_fit(tab)) == (width, true)
  }
}

test "the forecast follows the tide as it goes out" {
  tab = open_saved(old_tank(:rapallo, 0, 7910))
  expect tab.texts(css(".tide.high")) == ["High tide now, 1 day left. Next in 21 days"]
  tab.click("Resume")
  wait_days(1)
  expect tab.texts(css(".tide")) == ["High tide in 20 days"] and tab.count(css(".high")) == 0
}

test "the days left and the tide can be read at any width from 320 px up" {
  set_time_limit(2m)
  tab = open_saved(old_tank(:bocas, 3, 1970))
  for width in [320, 400, 600, 620, 880, 900, 1440] {
    tab.resize(width, 800)
    expect tab.is_visible("4 days left")
    expect tab.is_visible("High tide now, 4 days left. Next in 24 days")
    expect (width, words_fit(tab)) == (width, true)
  }
}

test "the forecast and the hint follow the calendar" {
  tab = start_game()
  wait(6s)
  expect tab.texts(css("ol strong")) == ["Bloom", "Heatwave", "Fair seas", "Famine"]
  expect tab.has_text(css(".hint"), "Feed Nori, and it will bud")
  wait_days(6)
  expect tab.texts(css(".now small")) == ["Spring, 4 days left", "Thick with plankton"]
  expect tab.has_text(css(".hint"), "Heatwave in 4 days.")
  wait_days(4)
  expect tab.texts(css("ol strong")) == ["Heatwave", "Fair seas", "Famine", "Bloom"]
  expect tab.is_visible("Spring, year 2")
}
