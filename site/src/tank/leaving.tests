import ./advice { advise }
import ./score
import ../helpers/tanks { dot, kai, left_alone_until, lift, luma, old_tank, with_luma_at_sea }
import ../life/founders { Founder, genes_of }
import ../life/stage { Stage }

fn gone(tank: Tank) -> List<Size> {
  List.filled_by(tank.bodies.size, id => Size(id)).filter(id => tank.colony.animals[id].is_at_sea)
}

fn is_at_surface(tank: Tank, id: Size) -> Bool { tank.bodies[id].position.y <= 60.0 }

// Presses Shift and Up on an animal every 25 ticks, for as long as it's in the tank.
fn keep_lifting(edit tank: Tank, id: Size, ticks: Int) {
  for tick in 0..ticks {
    if tick % 25 == 0 and tank.colony.animals[id].is_alive() { lift(edit tank, id) }
    tank.pass_tick()
  }
}

fn lift_all_for_a_tick(take tank: Tank) -> Tank {
  for id in tank.living_ids() { lift(edit tank, id) }
  tank.pass_tick()
  tank
}

test "of nine medusae, only Nori and Luma have both a return and 60%" {
  tank = old_tank(:bocas, 3, 1970)
  expect tank.living_ids().filter(id => tank.is_ready(id)) == [0, luma]
  expect (tank.colony.living(), tank.colony.points()) == (9, 0)
}

test "Luma leaves within 120 ticks of lifting, and Kai gets to the surface first but stays" {
  var tank = old_tank(:bocas, 3, 1970), has_kai_surfaced = false
  for tick in 0..120 {
    if not gone(tank).is_empty() { break }
    has_kai_surfaced = has_kai_surfaced or is_at_surface(tank, kai)
    if tick % 25 == 0 { lift(edit tank, luma) }
    tank.pass_tick()
  }

  expect has_kai_surfaced and gone(tank) == [luma]
  expect (tank.colony.living(), tank.colony.points(), tank.colony.returns()) == (8, 1, 3)
}

test "a medusa that's frightened and then lifted reverses, and scores nothing" {
  var tank = old_tank(:bocas, 3, 1970)
  tank.frighten(luma)
  keep_lifting(edit tank, luma, 60)
  expect tank.colony.animals[luma].stage == :shrinking and tank.colony.points() == 0
}

test "a press of Frighten holds back one that's already at the surface, until it reverses" {
  var tank = at_the_surface([(1, 9000), (0, 9000)])
  tank.frighten(0)
  expect not tank.is_ready(0)
  keep_lifting(edit tank, 0, 60)
  expect tank.colony.animals[0].stage == :shrinking and gone(tank).is_empty()
}

test "no current sends anyone at high tide if nobody has had a return" {
  var tank = old_tank(:rapallo, 0, 700)
  expect tide.is_high(tank.tick()) and not tank.living_ids().any(id => tank.is_ready(id))
  keep_lifting(edit tank, each(0..3), 200)
  expect gone(tank).is_empty()
}

test "once the tide is out, no current sends anyone until the next" {
  var tank = left_alone_until(7920, old_tank(:rapallo, 0, 7910))
  var surfaced_ready = 0
  while tank.tick() < 9120 {
    if tank.tick() % 25 == 0 and tank.colony.animals[dot].is_alive() { lift(edit tank, dot) }
    tank.pass_tick()
    if tank.is_ready(dot) and is_at_surface(tank, dot) { surfaced_ready += 1 }
  }

  expect surfaced_ready > 0 and gone(tank).is_empty()
}

fn leaves_on(tick: Size) -> Bool {
  tank = lift_all_for_a_tick(at_the_surface([(1, 9000), (0, 9000)], tick: tick))
  expect is_at_surface(tank, 0)
  gone(tank) == [0]
}

test leaves_on {
  1919 => false
  1920 => true
  2159 => true
  2160 => false
  2700 => false
  7919 => true
  7920 => false
  9119 => false
  9120 => true
}

test "of the last two, the older leaves if the tick leaves it 60%, and the other then stays" {
  (left_with, leaver, points) = each((6000, 0, 1), (5999, 1, 3))
  var tank = lift_all_for_a_tick(at_the_surface([(1, left_with + 16), (3, 9016)]))
  expect tank.colony.animals.map(it => it.reserves) == [left_with, 9000]
  expect gone(tank) == [leaver] and tank.colony.points() == points
  keep_lifting(edit tank, 1 - leaver, 120)
  expect gone(tank) == [leaver] and tank.colony.living() == 1
}

fn who_goes(medusae: [(Int, Level)]) -> List<Size> {
  gone(lift_all_for_a_tick(at_the_surface(medusae)))
}

test who_goes {
  [(1, 9000)]                       => []
  [(1, 9000), (2, 9000), (3, 9000)] => [0, 1]
  [(0, 9000), (2, 9000), (3, 9000)] => [1, 2]
  // The other starves on that very tick.
  [(1, 9000), (0, 16)]              => []
  [(1, 9000), (0, 17)]              => [0]
}

test "swimming, a whirl, and a current that goes down or sideways send nobody" {
  var tank = at_the_surface([(1, 9000), (0, 9000)])
  place = tank.center_of(0)
  match each(0..4) {
    0 => expect tank.serve_meal(Vector(place.x, 30.0))
    1 => _ = tank.stroke(Vector(place.x, 30.0), Vector(place.x, 500.0))
    2 => _ = tank.stroke(Vector(0.0, place.y), Vector(500.0, place.y))
    else => {
      tank = with_body_at(tank, 1, place + Vector(90.0, 0.0))
      tank.frighten(1)
      expect tank.water.flow_at(place).y < -1.0
    }
  }

  tank.pass_tick()
  expect is_at_surface(tank, 0) and tank.is_ready(0)
  for _ in 0..70 { tank.pass_tick() }
  expect gone(tank).is_empty()
}

test "too much haste frightens it, and one that begins to reverse as it touches the surface stays" {
  (stress, stage, leavers) = each((6721, Stage.shrinking, 0), (6720, Stage.medusa, 1))
  var tank = with_stress(at_the_surface([(1, 9000), (0, 9000)]), stress)
  for _ in 0..4 { lift(edit tank, 0) }
  tank.pass_tick()

  // The churn adds 260 and old age 32, and its calm sheds 13.
  expect is_at_surface(tank, 0) and tank.colony.animals[0].stress == stress + 279
  expect (tank.colony.animals[0].stage, gone(tank).size) == (stage, leavers)
}

test "a current in a save from before the tides sends nobody, since it may be a whirl" {
  var tank = at_the_surface([(1, 9000), (0, 9000)])
  lift(edit tank, 0)
  (dropped, leavers) = each((`,"is_from_stroke":true`, 0), ("nothing", 1))
  var loaded = json.decode<Tank>(json.encode(tank).replace(dropped, ""))
  loaded.pass_tick()
  expect gone(loaded).size == leavers
}

// The proofs take the surface and the current on trust, so this keeps its own record of the
// strokes.
test "whatever the keeper does, nobody leaves but at the surface, over a stroke that went up" (
  draw: u32,
) {
  set_time_limit(2m)
  var rng = random.new(draw), rising = List<(Size, F64)>()
  medusae =
    List.filled_by(2 + rng.below(8), _ => (Int(rng.below(3)), Level(5500 + rng.below(4500))))
  var tank = at_the_surface(medusae, tick: 1900 + rng.below(260))
  for _ in 0..100 {
    id = tank.living_ids()[rng.below(tank.colony.living())]
    place = tank.center_of(id)
    match rng.below(60) {
      0 => {
        lift(edit tank, id)
        rising.push((tank.tick(), place.x))
      }
      1 => tank.frighten(id)
      2 => _ = tank.stroke(place, Vector(place.x, 500.0))
      3 => _ = tank.stroke(Vector(0.0, place.y), Vector(960.0, place.y))
      4 => _ = tank.serve_meal(Vector(place.x, 30.0))
      else => {}
    }

    before = gone(tank)
    tank.pass_tick()
    for leaver in gone(tank).filter(it => not before.has(it)) {
      x = tank.center_of(leaver).x
      expect is_at_surface(tank, leaver)
      expect rising.any(((tick, from)) => tank.tick() - tick < 70 and (from - x).abs() < 95.0)
    }
  }
}

// This keeper follows the hints once a day, and once a second lifts the medusa that they name.
fn played_for_points(founder: Founder, seed: Int) -> Tank {
  var tank = Tank(seed, genes_of(founder))
  while tank.tick() < score.goal_ticks {
    tank.pass_tick()
    if tank.tick() % 60 == 0 { advice.obey(edit tank) }
    if tank.tick() % 25 == 0 and advice.advise(tank) is :send(id) { lift(edit tank, id) }
  }

  tank
}

test "lifting those that the hint names wins any founder a medal" {
  set_time_limit(2m)
  line = played_for_points(each(Founder.rapallo, :shirahama, :bocas), 2).colony
  expect score.final_points(line) == line.points() and line.points() >= 5
}

test "one at sea can't be tapped, and no hint names it, all through a famine" {
  var kept = with_luma_at_sea()
  expect kept.animal_at(kept.center_of(luma)) != luma
  while kept.tick() < 2880 {
    expect advise(kept).subject() != luma
    kept.pass_tick()
  }

  expect kept.colony.animals[luma] == with_luma_at_sea().colony.animals[luma]
}
