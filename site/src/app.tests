// Games that are played from the start, on the whole page.
import test_tabs { css, wait }
import ./helpers/page {
  doing, let_go, meals, start_game, summary, tally, tap_first_polyp, wait_days,
}
import ./helpers/tanks { left_alone_until, nori, promise }
import ./life/founders { genes_of }
import ./life/stage { Stage }
import ./tank/tank { Tank }
import ./words/status

test "a neglected line ends, and another can be begun" with test_tabs {
  set_time_limit(2m)
  tab = start_game()
  tab.click("Hurry")
  wait_days(12)
  expect tab.is_visible("Nori has died.")
  wait_days(2)
  expect tab.texts(css(".ending p")) == [
    "It lasted 33 days, with 1 life and 0 returns to youth.",
    "0 medusae went to sea, for 0 points.",
  ]
  let_go(tab, button: "Begin again")
  tab.click("Release the larva")
  wait(3s)
  expect tally(tab) == ["1 of 144", "1", "0"]
}

test "one meal raises three swimmers, and the heatwave makes them all young again" with test_tabs {
  set_time_limit(2m)
  tab = start_game()
  wait(6s)
  tap_first_polyp(tab)
  expect meals(tab) == "2 meals"
  wait_days(8)
  expect tally(tab) == ["10 of 144", "3", "0"]
  wait_days(10)
  expect tally(tab) == ["20 of 144", "3", "3"]
}

test "random clicks and keys break nothing" with test_tabs {
  set_time_limit(2m)
  start_game().run_random_steps(40)
}

test "the README's first game goes as it says" with test_tabs {
  set_time_limit(2m)
  tab = start_game()
  expect summary(tab) == "Larva, 0 days old, the founder" and meals(tab) == "3 meals"
  wait(4s)
  expect summary(tab).starts_with("Polyp") and doing(tab) == "Too thin to bud. It needs a meal."
  tab.click("Feed Nori")
  wait(1s)
  expect doing(tab) == "Growing a swimmer."
  wait(7s)
  expect summary(tab).starts_with("Ephyra") and tally(tab)[1] == "3"
  expect tab.has_text(css(".story"), "It budded Pip and Luma.")
  wait(5s)
  expect summary(tab).starts_with("Medusa")
  tab.click("Feed Nori")
  wait(1s)
  expect doing(tab) == promise
  tab.click("Frighten")
  wait(2s)
  expect summary(tab).starts_with("Shrinking")
  wait(6s)
  expect summary(tab).starts_with("Polyp") and tally(tab)[2] != "0"
  expect tab.texts(css(".story h3")) == ["First childhood", "Second childhood"]
}

// The player takes up to five seconds over each press, at 25 ticks to a second.
type Delay = Int where 0 <= it <= 125

fn after_seconds(seconds: Int, tank: Tank, delay: Delay = 0) -> Tank {
  left_alone_until(tank.tick() + 25 * seconds + delay, tank)
}

fn stage_of_nori(tank: Tank) -> Stage { tank.colony.animals[nori].stage }

test "the README's first game goes as it says in any sea, even for a slow player" (
  seed: u32,
  delays: [Delay; 3],
) {
  var tank = after_seconds(4, Tank(seed % 1_000_000, genes_of(:rapallo)), delay: delays[0])
  expect status.describe(tank, nori) == "Too thin to bud. It needs a meal."
  expect tank.feed(nori)
  tank = after_seconds(1, tank)
  expect status.describe(tank, nori) == "Growing a swimmer."
  tank = after_seconds(7, tank)
  expect stage_of_nori(tank) == :ephyra and tank.colony.living() == 3
  tank = after_seconds(5, tank, delay: delays[1])
  expect stage_of_nori(tank) == :medusa
  expect tank.feed(nori)
  tank = after_seconds(1, tank, delay: delays[2])
  expect status.describe(tank, nori) == promise
  tank.frighten(nori)
  tank = after_seconds(2, tank)
  expect stage_of_nori(tank) == :shrinking
  tank = after_seconds(6, tank)
  expect stage_of_nori(tank) == :polyp and tank.colony.animals[nori].returns() == 1
}
