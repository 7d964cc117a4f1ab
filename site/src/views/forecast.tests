import test_tabs { BrowserTab, css }
import ../playing { old_tank, open_saved }

with test_tabs

// The look lets a word break only if its box is too narrow, and the forecast's styles turn that
// off. So a word that doesn't fit shows up here.
fn words_fit(tab: BrowserTab) -> Bool { not tab.overflows_horizontally(css("ol li, ol li > *")) }

test "the storms' outlook fits its cell at 900 px, and the heatwave's name at 320 px" {
  (seed, tick, width, words) =
    each((6, 3700, 900, "Swimmers are battered"), (0, 700, 320, "Heatwave"))
  tab = open_saved(old_tank(:rapallo, seed, tick))
  tab.resize(width, 800)
  expect tab.is_visible(words) and words_fit(tab)
}
