import test_tabs { css }
import ../helpers/page { open_saved, play_on, score }
import ../helpers/tanks { old_tank }
import ../tank/tank { having_sent }

with test_tabs

test "an old save opens with no points" {
  expect score(open_saved(old_tank(:bocas, 3, 1970))) == ["0", "Bronze at 5"]
}

test "a departure adds its returns to the top bar, and they outlast a reload" {
  tab = open_saved(having_sent([2], [(3, 9000), (1, 9000)], 2000))
  expect score(tab) == ["2", "Bronze at 5"]
  tab.press("shift+up")
  play_on(tab)
  tab.reload()
  expect score(tab) == ["5", "Silver at 12"]
}

test "on a laptop, the score leaves the top bar in one row, and the tank's controls in sight" {
  tab = open_saved(old_tank(:bocas, 3, 1970))
  tab.resize(1280, 720)
  bench = tab.bounding_box(css(".bench"))
  expect bench.y + bench.height <= 720.0 and tab.bounding_box(css("main > header")).height < 44.0
}
