import random
import ./status
import ../helpers/tanks { hint_of, new_line_at, nori, old_tank, promise }
import ../life/founders { Founder, genes_of }
import ../tank/advice { advise }
import ../tank/tank { drawn_tank, three_medusae, worn_down_unfed }

// The first year's seasons begin on days 0, 12, 24 and 36, and the slug always comes on day 72.
fn hint_on_day(tip: Advice, day: Int) -> Text {
  hint(tip, three_medusae([5000, 5000, 5000], tick: 60 * day))
}

test hint_on_day {
  :watch_larva, 7                   => "Nori is a larva, looking for a place on the floor to settle."
  :feed(1, :to_bud), 7              => "A polyp can't reach the plankton. Feed Pip, and it will bud swimmers that can."
  :feed(2, :to_bud), 72             => "The slug bites about a quarter out of each polyp that it passes. Feed Luma, so that it can bud and swim."
  :feed(1, :to_swim), 7             => "A polyp can't reach the plankton. Feed Pip so that it can swim, or press Swim off, which needs no meal."
  :feed(2, :to_swim), 72            => "The slug bites about a quarter out of each polyp that it passes. Feed Luma so that it can swim. Swim off needs no meal."
  :feed(1, :to_reverse), 12         => "Pip is too thin to finish a reversal. A meal would give it the chance."
  :feed(1, :to_afford_a_fright), 36 => "Pip is nearly too thin to finish a reversal. A meal would give it some to spare."
  :feed(2, :to_survive), 7          => "Luma is starving."
  :frighten(1), 36                  => "In a famine, a medusa stays calm until it's too thin to reverse. Frighten Pip while it has the reserves."
  :frighten(1), 35                  => "In a famine, a medusa stays calm until it's too thin to reverse. Frighten Pip while it has the reserves."
  :frighten(1), 12                  => "In this heat, a medusa can get too thin to reverse before it panics. Frighten Pip while it has the reserves."
  :brace, 11                        => "Heatwave in 1 day. Swimmers must still have 40% by the time they panic, so even a full one may need your help."
  :brace, 33                        => "Famine in 3 days. It won't frighten your swimmers in time, so be ready to stir them into reversing."
  :wait_it_out, 12                  => "Polyps burn almost nothing, and won't bud until the sea is mild again."
  :enjoy, 7                         => "The sea is mild. Swimmers fatten on plankton, and a current can sweep some down to the polyps."
}

test "the button beside a hint finds the animal that the hint names" {
  tip = each(
    Advice.feed(2, :to_bud),
    :feed(2, :to_swim),
    :feed(2, :to_reverse),
    :feed(2, :to_afford_a_fright),
    :feed(2, :to_survive),
    :frighten(2),
    :send(2),
  )
  expect tip.subject() == 2 and hint_on_day(tip, 7).contains("Luma")
}

test tide_outlook {
  0    => "High tide in 8 days"
  479  => "High tide in 1 day"
  480  => "High tide now, 4 days left. Next in 24 days"
  719  => "High tide now, 1 day left. Next in 21 days"
  720  => "High tide in 20 days"
  1919 => "High tide in 1 day"
  1920 => "High tide now, 4 days left. Next in 24 days"
  7919 => "High tide now, 1 day left. Next in 21 days"
  7920 => "High tide in 20 days"
  9119 => "High tide in 1 day"
  9120 => "High tide now, 4 days left. Next in 24 days"
}

test "no hint says to frighten medusae that the first heatwave will reverse in time" {
  var tank = old_tank(:rapallo, 2, 720)
  while tank.weather() == :heatwave {
    expect not hint_of(tank).lower_ascii().contains("frighten")
    tank.pass_tick()
  }

  expect tank.tick() == 1440 and tank.colony.animals.map(it => it.stage) == [:polyp, :polyp, :polyp]
}

test "in heat, cold and storms, the hints name each medusa that needs a fright, and no other" (
  draw: u32,
) {
  set_time_limit(2m)
  var next_draw = Int(draw), tank = drawn_tank(draw, 3)
  while tank.weather() is not :heatwave | :freeze | :storm {
    next_draw += 1 << 32
    tank = drawn_tank(next_draw, if draw % 4 == 0 { 40 } else { 3 })
  }

  worn_down = worn_down_unfed(tank)
  in_need =
    tank.living_ids().filter(id => worn_down.has(id) and status.describe(tank, id) == promise)
  for id in in_need {
    expect hint_of(tank).contains("Frighten {name_of(id)} ")
    expect hint_of(tank).starts_with(match tank.weather() {
      :heatwave => "In this heat,"
      :storm => "In these storms,"
      else => "In this cold,"
    })

    tank.frighten(id)
  }

  expect not hint_of(tank).contains("Frighten")
  still_worn_down = worn_down_unfed(tank)
  expect not in_need.any(id => still_worn_down.has(id))
}

test "in a hard season, the hint speaks of swimming off once no polyp can bud" {
  var tank = new_line_at(1000)
  expect hint_of(tank) == "Polyps burn almost nothing, and won't bud until the sea is mild again."
  tank.tell_to_swim(nori)
  expect hint_of(tank)
    == "Polyps burn almost nothing, and won't swim off until the sea is mild again."
}

// This finds its buds in the lineage, and doesn't trust its own count.
fn could_bud(tank: Tank, id: Size) -> Bool {
  polyp = tank.colony.animals[id]
  buds =
    tank.colony.animals.count(it => it.parent == id and it.born > tank.tick() - polyp.stage_age)
  buds < 2 and tank.living_ids().size < 16 and not tank.bodies[id].is_told_to_swim
}

// The slug comes in the second autumn of every sea.
test "in any game, the words for a polyp speak of a bud if it could have one, and else of swimming" (
  draw: u32,
) {
  set_time_limit(2m)
  var rng = random.new(draw)
  var tank = Tank(rng.below(1000), genes_of(Founder.all[rng.below(3)]))
  while tank.tick() < 84 * 60 {
    for _ in 0..10 { tank.pass_tick() }
    if rng.below(10) == 0 { tank.tell_to_swim(rng.below(tank.bodies.size)) }
    tip = advise(tank)
    hint = hint(tip, tank)
    polyps = tank.living_ids().filter(id => tank.is_living_polyp(id))
    if tip == :wait_it_out and not polyps.is_empty() {
      expect hint.contains("bud") == polyps.any(id => could_bud(tank, id))
    }

    for id in polyps {
      doing = status.describe(tank, id)
      is_bud_promised = doing.contains("bud") or doing.contains("swimmer")
      expect is_bud_promised == (could_bud(tank, id) and not tank.weather().is_hard())
      expect is_bud_promised or doing.contains("swim off") or tank.weather().is_hard()
      if tip.subject() != id or tip is :feed(_, :to_survive) { continue }
      expect hint.contains("Feed") and not tank.bodies[id].is_told_to_swim
      expect (hint.contains("bud"), hint.contains("Swim off"))
        == (could_bud(tank, id), not could_bud(tank, id))
    }

    if tank.tick() % 60 == 0 { advice.obey(edit tank) }
  }
}
