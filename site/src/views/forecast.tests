import test_tabs { BrowserTab, css }
import ../playing { old_tank, open_saved, varied_sea, well_kept_until }

with test_tabs

// The look lets a word break only if its box is too narrow, and the forecast's styles turn that
// off. So a word that doesn't fit shows up here.
fn words_fit(tab: BrowserTab) -> Bool { not tab.overflows_horizontally(css("ol li, ol li > *")) }

test "the storms' outlook fits its cell at 900 px, and the heatwave's name at 320 px" {
  (seed, tick, width, words) =
    each((6, 3700, 900, "Swimmers are battered"), (0, 700, 320, "Heatwave"))
  tab = open_saved(old_tank(:rapallo, seed, tick))
  tab.resize(width, 800)
  expect tab.is_visible(words) and words_fit(tab)
}

// Between them, these forecasts have every weather, and the longest lines about the days left. A
// short window narrows the page too.
test "every weather's words fit their cell, at any width from 320 px up" {
  set_time_limit(2m)
  tab = open_saved(well_kept_until(720 * each(1, 6), seed: varied_sea))
  height = each(500, 1200)
  for width in 320..=1440 by 16 {
    tab.resize(width, height)
    expect (width, words_fit(tab)) == (width, true)
  }
}
