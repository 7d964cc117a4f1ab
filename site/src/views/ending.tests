import test_tabs { css }
import ../helpers/page { open_saved, play_on, results }
import ../helpers/tanks { well_kept_until }
import ../life/founders { Founder }
import ../tank/tank { having_sent, three_medusae }

with test_tabs

test "a line that reaches day 144 is told its points, how many went to sea, and its medal" {
  (sent, record, verdict) = each(
    (
      List.filled(1, 4),
      "1 medusa went to sea, for 4 points.",
      "No medal. Bronze takes 5 points by day 144.",
    ),
    (
      List.filled(4, 5),
      "4 medusae went to sea, for 20 points.",
      "Gold medal, for 20 points by day 144.",
    ),
  )
  tab = open_saved(having_sent(sent, [(1, 9000)], 8635))
  play_on(tab)
  expect tab.is_visible("Three years on, and still young")
    and results(tab)[..2] == [record, verdict]
}

test "a line that only follows the hints comes through with no medal" {
  set_time_limit(2m)
  (founder, outcome) = each(
    (Founder.rapallo, "11 living, after 38 lives and 49 returns"),
    (Founder.bocas, "7 living, after 35 lives and 35 returns"),
  )
  tab = open_saved(well_kept_until(8640, founder: founder, seed: 5))
  expect tab.texts(css(".ending p"))[0]
    .starts_with("The line came through with {outcome} to youth.")
  expect results(tab)[1] == "No medal. Bronze takes 5 points by day 144."
}

test "a line that dies out is told its points, and gets no medal" {
  tab = open_saved(having_sent([5, 5, 5, 5], [(1, 20)], 6000))
  play_on(tab)
  expect tab.is_visible("The line has ended")
  expect results(tab) == ["4 medusae went to sea, for 20 points."]
}

test "on the narrowest phone, the whole ending is over the tank" {
  tab = open_saved(having_sent([6, 6], [(1, 9000)], 8635))
  tab.resize(320, 800)
  play_on(tab)
  glass = tab.bounding_box(css(".glass"))
  for part in tab.bounding_boxes(css(".ending > *")) {
    expect glass.y <= part.y and part.y + part.height <= glass.y + glass.height
  }
}

test "the biographies of a line that has ended are only let go after asking" {
  tab = open_saved(three_medusae([0, 0, 0]))
  tab.click("Begin again")
  expect tab.is_visible("This colony and its biographies will be lost.")
  tab.click("Cancel")
  expect tab.is_visible("The line has ended") and tab.is_visible("The life of Nori")
}
