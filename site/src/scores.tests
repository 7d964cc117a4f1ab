// The points, the medals and the best scores, as a player sees them.
import test_tabs { BrowserTab, css }
import ./helpers/page { let_go, open_page, open_saved, play_on, results, score, store_tank, tally }
import ./helpers/tanks { old_tank, well_kept_until }
import ./life/founders { Founder }
import ./tank/tank { at_the_next_tide, having_sent }

with test_tabs

test "an old save opens with no points" {
  expect score(open_saved(old_tank(:bocas, 3, 1970))) == ["0", "Bronze at 5"]
}

test "a departure adds its returns to the top bar, and they outlast a reload" {
  tab = open_saved(having_sent([2], [(3, 9000), (1, 9000)], 2000))
  expect score(tab) == ["2", "Bronze at 5"]
  tab.press("shift+up")
  play_on(tab)
  tab.reload()
  expect score(tab) == ["5", "Silver at 12"]
}

test "a line that reaches day 144 is told its points, how many went to sea, and its medal" {
  (sent, record, verdict) = each(
    (
      List.filled(1, 4),
      "1 medusa went to sea, for 4 points.",
      "No medal. Bronze takes 5 points by day 144.",
    ),
    (
      List.filled(4, 5),
      "4 medusae went to sea, for 20 points.",
      "Gold medal, for 20 points by day 144.",
    ),
  )
  tab = open_saved(having_sent(sent, [(1, 9000)], 8635))
  play_on(tab)
  expect tab.is_visible("Three years on, and still young")
    and results(tab)[..2] == [record, verdict]
}

test "a line that dies out is told its points, and gets no medal" {
  tab = open_saved(having_sent([5, 5, 5, 5], [(1, 20)], 6000))
  play_on(tab)
  expect tab.is_visible("The line has ended")
  expect results(tab) == ["4 medusae went to sea, for 20 points."]
}

test "on the narrowest phone, the whole ending is over the tank" {
  tab = open_saved(having_sent([6, 6], [(1, 9000)], 8635))
  tab.resize(320, 800)
  play_on(tab)
  glass = tab.bounding_box(css(".glass"))
  for part in tab.bounding_boxes(css(".ending > *")) {
    expect glass.y <= part.y and part.y + part.height <= glass.y + glass.height
  }
}

// Rapallo's, Shirahama's and Bocas's.
fn bests(tab: BrowserTab) -> List<Text> { tab.texts(css(".best")) }

const no_best = "No best score yet"

// A saved line doesn't name its founder, so after a reload only the genes say that it's Bocas.
test "a reloaded Bocas line sets Bocas's best, which no later line or point lowers or raises" {
  set_time_limit(2m)
  tab = open_saved(having_sent([6, 6], [(3, 9000), (1, 9000)], 8635))
  other = open_page()
  play_on(tab)
  silver: List<Text> = [
    "2 medusae went to sea, for 12 points.",
    "Silver medal, for 12 points by day 144.",
    "That's a new best for Bocas.",
  ]
  expect results(tab) == silver and results(other) == silver
  tab.reload()
  expect results(tab) == silver

  let_go(tab)
  expect bests(other) == [no_best, no_best, "Best: 12 points"]
  tab.reload()
  expect bests(tab) == [no_best, no_best, "Best: 12 points"]

  store_tank(tab, having_sent([6, 5], [(1, 9000)], 8635))
  tab.reload()
  play_on(tab)
  expect results(tab)[1..] == ["Bronze medal, for 11 points by day 144."]
  store_tank(tab, having_sent([5, 5, 5, 5], [(1, 20)], 6000))
  tab.reload()
  play_on(tab)
  let_go(tab, button: "Begin again")
  expect bests(tab) == [no_best, no_best, "Best: 12 points"] and bests(other) == bests(tab)
}

test "points go on after day 144, but change neither the medal nor the best" {
  set_time_limit(2m)
  kept = having_sent([6, 6], [(3, 9000), (1, 9000)], 8635)
  tab = open_saved(kept)
  play_on(tab)
  tab.click("Keep going")
  store_tank(tab, at_the_next_tide(kept))
  tab.reload()
  tab.press("shift+up")
  play_on(tab)
  expect score(tab) == ["15", "Silver won"]
  let_go(tab)
  tab.reload()
  expect bests(tab) == [no_best, no_best, "Best: 12 points"]
}

test "a line that's let go before day 144 sets no best" {
  tab = open_saved(having_sent([6, 6], [(1, 9000)], 8580))
  play_on(tab)
  let_go(tab)
  expect bests(tab) == [no_best, no_best, no_best]
}

test "a new line doesn't take the last one's credit for a best" {
  set_time_limit(2m)
  tab = open_saved(having_sent([6, 6], [(1, 9000)], 8635))
  play_on(tab)
  expect (tab.stored(:local, "colony") else "").contains(`"has_set_best":true`)
  let_go(tab)
  tab.click("Release the larva")
  expect (tab.stored(:local, "colony") else "").contains(`"has_set_best":false`)
}

test "a higher best that another tab has saved meanwhile stands" {
  tab = open_saved(having_sent([6, 6], [(1, 9000)], 8635))
  tab.store(:local, "bests", `{"scores":[["rapallo",3],["bocas",13]]}`)
  play_on(tab)
  expect results(tab)[1..] == ["Silver medal, for 12 points by day 144."]
  let_go(tab)
  expect bests(tab) == ["Best: 3 points", no_best, "Best: 13 points"]
}

test "on a laptop, the score leaves the top bar in one row, and the tank's controls in sight" {
  tab = open_saved(old_tank(:bocas, 3, 1970))
  tab.resize(1280, 720)
  bench = tab.bounding_box(css(".bench"))
  expect bench.y + bench.height <= 720.0 and tab.bounding_box(css("main > header")).height < 44.0
}

test "a line that only follows the hints comes through with no medal" {
  set_time_limit(2m)
  (founder, outcome) = each(
    (Founder.rapallo, "11 living, after 38 lives and 49 returns"),
    (Founder.bocas, "7 living, after 35 lives and 35 returns"),
  )
  tab = open_saved(well_kept_until(8640, founder: founder, seed: 5))
  expect tab.texts(css(".ending p"))[0]
    .starts_with("The line came through with {outcome} to youth.")
  expect results(tab)[1] == "No medal. Bronze takes 5 points by day 144."
}

test "damaged best scores start afresh, and leave the colony as it was" {
  tab = open_saved(old_tank(:bocas, 3, 1970))
  tab.store(:local, "bests", "damaged")
  tab.reload()
  expect tally(tab) == ["32 of 144", "9", "3"]
  let_go(tab)
  expect bests(tab) == [no_best, no_best, no_best]
}

test "a damaged colony is passed over without a word, and leaves the best scores as they were" {
  tab = open_saved(old_tank(:bocas, 3, 1970))
  tab.store(:local, "colony", "damaged")
  tab.store(:local, "bests", `{"scores":[["bocas",13]]}`)
  tab.reload()
  expect tab.is_visible("Release the larva") and tab.count(css(".toast")) == 0
  expect bests(tab) == [no_best, no_best, "Best: 13 points"]
}
