import test_tabs { BrowserTab, css }
import ../helpers/page { let_go, open_page, open_saved, play_on, results, score, store_tank, tally }
import ../helpers/tanks { old_tank }
import ../tank/tank { at_the_next_tide, having_sent }

with test_tabs

// Rapallo's, Shirahama's and Bocas's.
fn bests(tab: BrowserTab) -> List<Text> { tab.texts(css(".best")) }

const no_best = "No best score yet"

// A saved line doesn't name its founder, so after a reload only the genes say that it's Bocas.
test "a reloaded Bocas line sets Bocas's best, which no later line or point lowers or raises" {
  set_time_limit(2m)
  tab = open_saved(having_sent([6, 6], [(3, 9000), (1, 9000)], 8635))
  other = open_page()
  play_on(tab)
  silver: List<Text> = [
    "2 medusae went to sea, for 12 points.",
    "Silver medal, for 12 points by day 144.",
    "That's a new best for Bocas.",
  ]
  expect results(tab) == silver and results(other) == silver
  tab.reload()
  expect results(tab) == silver

  let_go(tab)
  expect bests(other) == [no_best, no_best, "Best: 12 points"]
  tab.reload()
  expect bests(tab) == [no_best, no_best, "Best: 12 points"]

  store_tank(tab, having_sent([6, 5], [(1, 9000)], 8635))
  tab.reload()
  play_on(tab)
  expect results(tab)[1..] == ["Bronze medal, for 11 points by day 144."]
  store_tank(tab, having_sent([5, 5, 5, 5], [(1, 20)], 6000))
  tab.reload()
  play_on(tab)
  let_go(tab, button: "Begin again")
  expect bests(tab) == [no_best, no_best, "Best: 12 points"] and bests(other) == bests(tab)
}

test "points go on after day 144, but change neither the medal nor the best" {
  set_time_limit(2m)
  kept = having_sent([6, 6], [(3, 9000), (1, 9000)], 8635)
  tab = open_saved(kept)
  play_on(tab)
  tab.click("Keep going")
  store_tank(tab, at_the_next_tide(kept))
  tab.reload()
  tab.press("shift+up")
  play_on(tab)
  expect score(tab) == ["15", "Silver won"]
  let_go(tab)
  tab.reload()
  expect bests(tab) == [no_best, no_best, "Best: 12 points"]
}

test "a line that's let go before day 144 sets no best" {
  tab = open_saved(having_sent([6, 6], [(1, 9000)], 8580))
  play_on(tab)
  let_go(tab)
  expect bests(tab) == [no_best, no_best, no_best]
}

test "a new line doesn't take the last one's credit for a best" {
  set_time_limit(2m)
  tab = open_saved(having_sent([6, 6], [(1, 9000)], 8635))
  play_on(tab)
  expect (tab.stored(:local, "colony") else "").contains(`"has_set_best":true`)
  let_go(tab)
  tab.click("Release the larva")
  expect (tab.stored(:local, "colony") else "").contains(`"has_set_best":false`)
}

test "a higher best that another tab has saved meanwhile stands" {
  tab = open_saved(having_sent([6, 6], [(1, 9000)], 8635))
  tab.store(:local, "bests", `{"scores":[["rapallo",3],["bocas",13]]}`)
  play_on(tab)
  expect results(tab)[1..] == ["Silver medal, for 12 points by day 144."]
  let_go(tab)
  expect bests(tab) == ["Best: 3 points", no_best, "Best: 13 points"]
}

test "damaged best scores start afresh, and leave the colony as it was" {
  tab = open_saved(old_tank(:bocas, 3, 1970))
  tab.store(:local, "bests", "damaged")
  tab.reload()
  expect tally(tab) == ["32 of 144", "9", "3"]
  let_go(tab)
  expect bests(tab) == [no_best, no_best, no_best]
}

test "a damaged colony is passed over without a word, and leaves the best scores as they were" {
  tab = open_saved(old_tank(:bocas, 3, 1970))
  tab.store(:local, "colony", "damaged")
  tab.store(:local, "bests", `{"scores":[["bocas",13]]}`)
  tab.reload()
  expect tab.is_visible("Release the larva") and tab.count(css(".toast")) == 0
  expect bests(tab) == [no_best, no_best, "Best: 13 points"]
}
