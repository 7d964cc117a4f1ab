import ../helpers/tanks { lift, old_tank }
import ../life/units { Level }
import ../tank/tank { at_the_surface, having_sent }

fn prospect_of(returns: Int, reserves: Level, is_frightened: Bool) -> Text? {
  var tank = at_the_surface([(returns, reserves), (0, 9000)])
  if is_frightened { tank.frighten(0) }
  prospect(tank, 0)
}

test prospect_of {
  1, 6000, false => "Ready for the tide. It would score 1 point."
  3, 9000, false => "Ready for the tide. It would score 3 points."
  1, 5999, false => "To go to sea, it needs 60% in reserve."
  0, 6000, false => "To go to sea, it needs a return to youth."
  1, 6000, true  => "To go to sea, it needs its fright to pass."
  0, 5999, false => "To go to sea, it needs a return to youth and 60% in reserve."
  0, 5999, true  => "To go to sea, it needs a return to youth, 60% in reserve and its fright to pass."
  1, 0, false    => none
}

test "Dot would score 3 and Juno 1, whether the tide is in or out" {
  var tank = old_tank(:rapallo, 0, 7910)
  for _ in 0..each(0, 10) { tank.pass_tick() }
  expect prospect(tank, 9) == "Ready for the tide. It would score 3 points."
  expect prospect(tank, 25) == "Ready for the tide. It would score 1 point."
}

test "all who leave on one tick are in its news, and the one that's left is told that it stays" {
  var tank = at_the_surface([(1, 9000), (2, 9000), (3, 9000)])
  for id in 0..3 { lift(edit tank, id) }
  expect news(tank) is none
  tank.pass_tick()
  expect news(tank)
    == "Nori rode the tide out to sea, for 1 point. Pip rode the tide out to sea, for 2 points."
  expect prospect(tank, 1) == "It scored 2 points."
  expect prospect(tank, 2) == "The last living animal never goes to sea."
  tank.pass_tick()
  expect news(tank) is none
}

fn progress_with(sent: [Int], tick: Size) -> Text {
  medal_progress(having_sent(sent, [(0, 9000)], tick).colony)
}

test progress_with {
  [], 8639        => "Bronze at 5"
  [4], 8639       => "Bronze at 5"
  [4, 1], 8639    => "Silver at 12"
  [4, 7], 8639    => "Silver at 12"
  [4, 8], 8639    => "Gold at 20"
  [4, 8, 7], 8639 => "Gold at 20"
  [4, 8, 8], 8639 => "Enough for gold"
  [4], 8640       => "No medal"
  [4, 1], 8640    => "Bronze won"
  [4, 8], 8640    => "Silver won"
  [4, 8, 8], 8640 => "Gold won"
  // These left after day 144.
  [4, 8, 8], 9200 => "No medal"
}

test "a line that dies on the very last tick gets no medal, and one that dies later keeps it" {
  (reserves, expected) = each((1, none), (60, some("Silver medal, for 12 points by day 144.")))
  var tank = having_sent([6, 6], [(0, reserves)], 8639)
  while tank.colony.living() > 0 { tank.pass_tick() }
  expect (tank.tick() == 8640) == (reserves == 1) and verdict(tank.colony) == expected
}
