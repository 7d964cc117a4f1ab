import test_tabs { BrowserTab, css }
import ../playing { old_tank, open_saved, varied_sea, well_kept_until }

with test_tabs

// The forecast never breaks a word, so one that doesn't fit spills out of its line or its cell.
fn words_fit(tab: BrowserTab) -> Bool { not tab.overflows_horizontally(css("ol li, ol li > *")) }

test "the storms' outlook fits its cell at 900 px, and the heatwave's name at 320 px" {
  (seed, tick, width, words) =
    each((6, 3700, 900, "Swimmers are battered"), (0, 700, 320, "Heatwave"))
  tab = open_saved(old_tank(:rapallo, seed, tick))
  tab.resize(width, 800)
  expect tab.is_visible(words) and words_fit(tab)
}

// Between them, these forecasts have every weather, and the longest lines about the days left. A
// short window only gives the page a width that a narrower one would.
test "every weather's words fit their cell, at any width from 320 px up" {
  set_time_limit(2m)
  tab = open_saved(well_kept_until(720 * each(1, 6), seed: varied_sea))
  for width in 320..=1440 by 16 {
    tab.resize(width, 1200)
    expect (width, words_fit(tab)) == (width, true)
  }
}
