// Whether a tap follows an animal or serves a meal.
import test_tabs { BrowserTab, css, wait }
import ./playing { meals, old_tank, open_saved, point, tap_tank }

fn followed_and_meals(tab: BrowserTab) -> (Text, Text) {
  (tab.texts(css(".portrait h2"))[0], meals(tab))
}

test "a tap on Luma's tentacles follows it, and one in open water serves the meal" with test_tabs {
  tab = open_saved(old_tank(:bocas, 3, 1970))
  tap_tank(tab, 515.0, 350.0)
  expect followed_and_meals(tab) == ("Luma", "1 meal")
  tap_tank(tab, 620.0, 440.0)
  expect followed_and_meals(tab) == ("Luma", "0 meals")
}

test "a tap on Pip's foot or gauge follows it, and then one on its head feeds it" with test_tabs {
  tab = open_saved(old_tank(:rapallo, 1, 2370))
  tap_tank(tab, 818.0, each(508.0, 522.0))
  expect followed_and_meals(tab) == ("Pip", "5 meals")
  tap_tank(tab, 818.0, 462.0)
  expect followed_and_meals(tab) == ("Pip", "4 meals")
}

test "a tap on the sand below Pip's gauge serves a meal" with test_tabs {
  tab = open_saved(old_tank(:rapallo, 1, 2370))
  tap_tank(tab, 818.0, 550.0)
  expect followed_and_meals(tab) == ("Nori", "4 meals")
}

test "a tap follows the animal that it landed on, though that has swum on meanwhile"
    with test_tabs {
  kept = old_tank(:bocas, 3, 1970)
  pip = kept.center_of(1)
  tab = open_saved(kept)
  point(tab, pip.x, pip.y)
  tab.pointer_down()
  tab.press("p")
  wait(3s)
  tab.pointer_up()
  expect followed_and_meals(tab) == ("Pip", "2 meals")
}
