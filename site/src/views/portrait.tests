import test_tabs { css, wait }
import ../helpers/page {
  meals, start_game, start_with_swimmers, summary, tap_first_polyp, wait_days,
}

with test_tabs

test "the portrait shows the chosen founder's genes, and its levels" {
  tab = start_game(founder: "Bocas")
  wait(6s)
  expect summary(tab) == "Polyp, 2 days old, the founder"
  expect tab.texts(css(".gene")) == ["Speed ●●●", "Thrift ●○○", "Calm ●●●"]
  expect tab.texts(css(".reading > *"))
    == ["Reserves 37%", "40% to bud", "Stress 0%", "70% to reverse"]
  expect tab.is_visible("Too thin to bud. It needs a meal.")
  expect tab.is_disabled("Frighten") and tab.is_disabled("Follow the next animal")
  tab.click("Feed Nori")
  wait(1s)
  expect tab.is_visible("Growing a swimmer.")
}

test "a frightened medusa grows young, and is older for it" {
  set_time_limit(2m)
  tab = start_with_swimmers()
  expect summary(tab) == "Medusa, 10 days old, the founder"
  expect tab.is_visible("It would reverse if it were frightened.")
  tab.click("Frighten")
  wait_days(1)
  expect summary(tab) == "Shrinking, 11 days old, the founder"
  expect tab.has_text(css(".stress strong"), "Stress 7")
  wait_days(3)
  expect summary(tab) == "Polyp, 14 days old, the founder"
  expect tab.count(css("figure polyline")) == 7 and tab.count(css("polyline.stage-polyp")) == 2
  expect tab.texts(css("figure .now text")) == ["Polyp"]
}

test "the arrow goes round the living, and a bud shows its parent's genes" {
  set_time_limit(2m)
  tab = start_with_swimmers()
  for expected in ["Pip", "Luma", "Nori"] {
    tab.click("Follow the next animal")
    expect tab.texts(css(".portrait h2")) == [expected]
    expect tab.texts(css(".pips")) == ["●●○", "●●●", "●●○"]
  }
}

test "a tap on another animal follows it, and a second tap feeds it" {
  tab = start_game()
  wait(6s)
  tab.click("Feed Nori")
  wait(4500ms)
  tab.click("Pause")
  tab.click("Follow the next animal")
  expect summary(tab) == "Ephyra, 0 days old, bud of Nori"
  tap_first_polyp(tab)
  expect summary(tab) == "Polyp, 4 days old, the founder" and meals(tab) == "3 meals"
  tap_first_polyp(tab)
  expect meals(tab) == "2 meals"
}

test "a meal that's served to the larva is there for it when it has settled" {
  tab = start_game()
  tab.click("Feed Nori")
  wait(5s)
  expect meals(tab) == "2 meals" and tab.texts(css(".doing")) == ["Growing a swimmer."]
}
