// The points, the medals and the best scores, as a player sees them.
import test_tabs { BrowserTab, css, wait }
import ./playing { old_tank, open_saved }
import ./tank/tank { having_sent }

with test_tabs

// The points, and what's said of the medal.
fn score(tab: BrowserTab) -> List<Text> { tab.texts(css(".score dd")) }

// What the ending says after its first sentence.
fn results(tab: BrowserTab) -> List<Text> { tab.texts(css(".ending p"))[1..] }

fn play_on(tab: BrowserTab) {
  tab.click("Resume")
  wait(500ms)
}

test "an old save opens with no points" {
  expect score(open_saved(old_tank(:bocas, 3, 1970))) == ["0", "Bronze at 5"]
}

test "a departure adds its returns to the top bar, and they outlast a reload" {
  tab = open_saved(having_sent([2], [(3, 9000), (1, 9000)], 2000))
  expect score(tab) == ["2", "Bronze at 5"]
  tab.press("shift+up")
  play_on(tab)
  tab.reload()
  expect score(tab) == ["5", "Silver at 12"]
}

test "a line that reaches day 144 is told its points, how many went to sea, and its medal" {
  (sent, record, verdict) = each(
    (
      List.filled(1, 4),
      "1 medusa went to sea, for 4 points.",
      "No medal. Bronze takes 5 points by day 144.",
    ),
    (
      List.filled(4, 5),
      "4 medusae went to sea, for 20 points.",
      "Gold medal, for 20 points by day 144.",
    ),
  )
  tab = open_saved(having_sent(sent, [(1, 9000)], 8635))
  play_on(tab)
  expect tab.is_visible("Three years on, and still young")
    and results(tab)[..2] == [record, verdict]
}

test "a line that dies out is told its points, and gets no medal" {
  tab = open_saved(having_sent([5, 5, 5, 5], [(1, 20)], 6000))
  play_on(tab)
  expect tab.is_visible("The line has ended")
  expect results(tab) == ["4 medusae went to sea, for 20 points."]
}

test "on the narrowest phone, the whole ending is over the tank" {
  tab = open_saved(having_sent([6, 6], [(1, 9000)], 8635))
  tab.resize(320, 800)
  play_on(tab)
  glass = tab.bounding_box(css(".glass"))
  for part in tab.bounding_boxes(css(".ending > *")) {
    expect glass.y <= part.y and part.y + part.height <= glass.y + glass.height
  }
}
