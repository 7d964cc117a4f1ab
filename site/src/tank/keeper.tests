import ./advice
import ../helpers/tanks {
  cove, left_alone_until, luma, new_line_at, nori, old_tank, pip, tavi, with_luma_at_sea,
}
import ../life/founders { Founder, genes_of }
import ../life/stage { Stage }
import ../words/biography

// The three medusae reverse on the same tick of the heatwave, and so compete for perches.
test "whenever an animal is fed, the whole meal is in its reach as soon as it has a mouth" {
  set_time_limit(2m)
  var tank = Tank(1, genes_of(each(Founder.rapallo, :shirahama, :bocas)))
  var stages_fed = Set<Stage>()
  while tank.tick() < 18 * ticks_per_day {
    if tank.tick() == 120 { expect tank.feed(0) }
    for id, animal in tank.colony.animals {
      if animal.stage_age % 40 != 0 { continue }
      var fed = Tank { ..tank, food: Food {} }
      expect fed.feed(id) and fed.meals == tank.meals - 1

      // The meal sinks apart from the tank, where no neighbor can take any of it.
      var meal = replace(edit fed.food, Food {})
      while not fed.colony.animals[id].stage.has_mouth() {
        fed.pass_tick()
        meal.pass_tick(_ => Vector {})
      }

      reach = body.reach(fed.colony.animals[id])
      in_reach = meal.morsels.count(it => it.position.distance_to(fed.center_of(id)) <= reach)
      expect (animal.stage, in_reach) == (animal.stage, 8)
      _ = stages_fed.add(animal.stage)
    }

    tank.pass_tick()
  }

  expect stages_fed.size == 6
}

// ---- Telling a polyp to swim off early

fn told(take tank: Tank, id: Size) -> Tank {
  tank.tell_to_swim(id)
  tank
}

fn state(tank: Tank, id: Size) -> (Stage, Int) {
  (tank.colony.animals[id].stage, tank.colony.animals[id].reserves)
}

fn story(tank: Tank, id: Size) -> Text { biography.as_plain_text(tank, id) }

test "a thin polyp swims off on the next tick for nothing, frees its perch and grows up as usual" {
  var tank = new_line_at(100)
  tank.tell_to_swim(nori)
  expect state(tank, nori) == (:polyp, 3800)
  tank.pass_tick()
  expect state(tank, nori) == (:ephyra, 3798) and tank.meals == 3
  expect tank.bodies == [Body { position: Vector(454.0, 462.0) }]
  expect story(tank, nori).ends_with("At 1 day it let go and swam.\n")
  expect state(left_alone_until(220, tank), nori).0 == :ephyra
  grown = left_alone_until(221, tank)
  expect state(grown, nori).0 == :medusa and (grown.bodies.size, grown.meals) == (1, 4)
}

test "in its next childhood, it stays on the floor and buds twice" {
  var tank = left_alone_until(221, told(new_line_at(100), nori))
  expect tank.feed(nori)
  tank = left_alone_until(280, tank)
  tank.frighten(nori)
  tank = left_alone_until(470, tank)
  while tank.tick() <= 600 {
    expect state(tank, nori).0 == :polyp
    if tank.tick() == 600 {
      expect tank.colony.animals.count(it => it.parent == nori) == 2
    }

    tank.pass_tick()
  }
}

test "only the polyp that's told swims off, and a second press adds nothing" {
  before = left_alone_until(2900, old_tank(:rapallo, 1, 2370))
  expect (state(before, nori), state(before, pip)) == ((:polyp, 4216), (:polyp, 3774))
  expect told(told(before, pip), pip) == told(before, pip)
  after = left_alone_until(2901, told(before, pip))
  expect state(after, pip) == (:ephyra, 3772) and after.colony.animals[pip].returns() == 2
  expect state(after, nori).0 == :polyp and (after.colony.living(), after.meals) == (5, 5)
}

test "a polyp that's told on the tick before it would bud keeps the bud's share" {
  before = left_alone_until(2939, old_tank(:rapallo, 1, 2370))
  untold = left_alone_until(2940, before)
  expect state(untold, nori) == (:polyp, 1636) and untold.colony.living() == 6
  after = left_alone_until(2940, told(before, nori))
  expect state(after, nori) == (:ephyra, 4136) and after.colony.living() == 5
}

test "polyps with one bud and two swim off with an empty pantry, and their buds are unaffected" {
  before = old_tank(:rapallo, 0, 7910)
  expect before.meals == 0 and [cove, tavi].map(id => before.colony.animals[id].buds) == [1, 2]
  after = left_alone_until(7911, told(told(before, cove), tavi))
  expect (state(after, cove), state(after, tavi)) == ((:ephyra, 3784), (:ephyra, 1352))
  expect after.colony.living() == 10
  for id in [cove, tavi] {
    earlier = story(before, id).trim()
    expect earlier.cut_last('\n').1?.contains("It budded") == true
    expect story(after, id).starts_with(earlier) and story(after, id).ends_with("and swam.\n")
  }

  untold = left_alone_until(7911, before)
  for id, animal in after.colony.animals {
    if id != cove and id != tavi { expect animal == untold.colony.animals[id] }
  }
}

test "a polyp that's told in a hard season waits for the first tick of a mild one" {
  var tank = told(new_line_at(each(720, 1000, 1439)), nori)
  expect tank.feed(nori)
  tank = left_alone_until(1440, tank)
  expect state(tank, nori).0 == :polyp
  tank.pass_tick()
  expect state(tank, nori).0 == :ephyra and tank.bodies.size == 1
}

test "a polyp that's told on the last mild tick is just in time" {
  expect state(left_alone_until(720, told(new_line_at(719), nori)), nori).0 == :ephyra
}

test "a polyp that starves on the tick that it would have swum off dies a polyp" {
  (tick, fate) = each((1998, (Stage.ephyra, 2)), (1999, (Stage.polyp, 0)))
  expect state(left_alone_until(tick + 1, told(new_line_at(tick), nori)), nori) == fate
}

test "a full tank of polyps that are all told in a famine swim off together as spring begins" {
  medusae = at_the_surface(List.filled(16, (1, 9000)), tick: 2200)
  var tank = left_alone_until(2500, with_stress(medusae, 8000))
  for id in 0..16 { tank.tell_to_swim(id) }
  tank = left_alone_until(2880, tank)
  expect tank.colony.animals.map(it => it.stage) == List.filled(16, Stage.polyp)
  tank.pass_tick()
  expect tank.colony.animals.map(it => it.stage) == List.filled(16, Stage.ephyra)
  expect tank.colony.living() == 16 and tank.bodies.all(it => it.perch is none)
}

test "telling any other stage, the dead or one at sea changes nothing" {
  var tank = new_line_at(0), stages = Set<Stage>()
  while tank.tick() < 1100 {
    if tank.tick() == 120 { expect tank.feed(nori) }
    if state(tank, nori).0 != :polyp {
      expect told(tank, nori) == tank
      _ = stages.add(state(tank, nori).0)
    }

    tank.pass_tick()
  }

  expect stages.size == 5
  starved = new_line_at(2000)
  expect state(starved, nori) == (:polyp, 0) and told(starved, nori) == starved
  sent = with_luma_at_sea()
  expect told(sent, luma) == sent
}

// This keeps its own record of the presses, and judges each polyp by that.
test "whoever is told and whenever, just those polyps swim off early, at their first chance" (
  draw: u32,
) {
  set_time_limit(2m)
  var rng = random.new(draw), asked = Set<Size>()
  (seed, start) = [(1, 2370), (0, 7910), (6, 3700)][rng.below(3)]
  var tank = old_tank(:rapallo, seed, start)
  for _ in 0..800 {
    if rng.below(20) == 0 {
      id = rng.below(tank.bodies.size)
      tank.tell_to_swim(id)
      if state(tank, id).0 == :polyp and state(tank, id).1 > 0 { _ = asked.add(id) }
    }

    if tank.tick() % 60 == 0 { advice.obey(edit tank) }
    (before, is_mild) = (copy tank.colony, tank.tick() / 720 % 2 == 0)
    tank.pass_tick()
    born = tank.colony.animals[before.animals.size..]
    for id, was in before.animals {
      if was.stage != :polyp { continue }
      (stage, reserves) = state(tank, id)
      if asked.has(id) {
        expect (stage == :ephyra) == (is_mild and reserves > 0)
        expect not born.any(bud => bud.parent == id)
        if stage == :ephyra { _ = asked.swap_remove(id) }
      } else if stage == :ephyra {
        expect was.ripeness >= 60 and (was.buds == 2 or before.living() + born.size == 16)
      }
    }
  }
}
