import test_tabs { css, open_tab, wait }

with test_tabs

test "the water is green in the bloom, and red in the heatwave" {
  tab = open_tab("/")
  tab.set_frame_rate(4)
  wait(1s)
  bloom = tab.color_at(css("#tank"), 300.0, 60.0)
  expect bloom.g > bloom.r + 40
  wait(32s)
  heatwave = tab.color_at(css("#tank"), 300.0, 60.0)
  expect heatwave.r > heatwave.g + 40
}
