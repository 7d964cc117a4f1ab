// What the canvas shows, read back from its pixels.
import test_tabs { BrowserTab, css, wait }
import ../helpers/page { color_in_tank, open_saved, start_game, tap_first_polyp, wait_days }
import ../helpers/tanks { lift, luma, old_tank, varied_sea, well_kept_until }
import ../tank/space { Vector }
import ../tank/tank { at_the_surface, with_body_at }

with test_tabs

test "the water is green in the bloom, and red in the heatwave" {
  set_time_limit(2m)
  tab = start_game()
  wait_days(1)
  bloom = color_in_tank(tab, 300.0, 50.0)
  expect bloom.g > bloom.r + 40
  wait_days(13)
  heatwave = color_in_tank(tab, 300.0, 50.0)
  expect heatwave.r > heatwave.g + 40
}

test "a polyp's gauge is short and gold until it's fed, and then long and green" {
  tab = start_game()
  wait(6s)
  expect color_in_tank(tab, 442.0, 522.0).r > 230 and color_in_tank(tab, 458.0, 522.0).g < 130
  tap_first_polyp(tab)
  wait(1500ms)
  expect color_in_tank(tab, 442.0, 522.0).r < 160 and color_in_tank(tab, 458.0, 522.0).g > 200
}

test "each medusa is drawn where it is, with its red stomach" {
  kept = well_kept_until(600)
  tab = open_saved(kept)
  wait(1s)
  expect kept.bodies.size == 3
  for body in kept.bodies {
    stomach = color_in_tank(
      tab,
      body.position.x + 8.0 * body.lean.sin(),
      body.position.y - 8.0 * body.lean.cos(),
    )
    expect stomach.r > 200 and stomach.b < 170
  }
}

test "each later kind of weather is forecast, and drawn without a panic" {
  set_time_limit(2m)
  (season, label, outlook) = each(
    (3, "Famine", "No food, and no panic"),
    (6, "Sea slugs", "Polyps get grazed"),
    (7, "Freeze", "No food, slow panic"),
    (9, "Storms", "Swimmers are battered"),
  )
  tab = open_saved(well_kept_until(720 * season - 5, seed: varied_sea))
  expect tab.texts(css("ol strong"))[1] == label
  tab.click("Resume")
  wait(1s)
  expect tab.texts(css(".now strong")) == [label] and tab.texts(css(".now small"))[1] == outlook
}

// The ids of the animals that have the ring of a ready one.
fn marked(kept: Tank) -> List<Size> {
  tab = open_saved(kept)
  wait(500ms)
  kept.living_ids().filter(id => {
    place = kept.center_of(id)
    [-38.0, 38.0].all(side => {
      ring = color_in_tank(tab, place.x + side, place.y)
      ring.r < 190 and ring.g > 220 and ring.b > 235
    })
  })
}

test "the ready are marked in the tank at high tide, and nobody else" {
  set_time_limit(2m)
  match each(0..4) {
    0 => expect marked(old_tank(:bocas, 3, 1970)) == [0, luma]
    1 => expect marked(old_tank(:rapallo, 0, 700)).is_empty()
    2 => expect marked(at_the_surface([(1, 9000), (1, 5999)], tick: 2159)) == [0]
    else => expect marked(at_the_surface([(1, 9000), (1, 5999)], tick: 2160)).is_empty()
  }
}

test "the surface is bright and open from the tide's first tick to its last" {
  (tick, is_open) = each((1919, false), (1920, true), (2159, true), (2160, false))
  tab = open_saved(at_the_surface([(0, 9000)], tick: tick))
  wait(500ms)
  expect (color_in_tank(tab, 760.0, 4.0).g > 190) == is_open
}

// A medusa is known by its red stomach, which shows even through the open surface.
fn has_medusa_at(tab: BrowserTab, x: F64, y: F64) -> Bool { color_in_tank(tab, x, y).r > 170 }

test "one that has left is seen swimming away, and is then out of sight" {
  var kept = at_the_surface([(1, 9000), (0, 9000), (0, 9000)])
  lift(edit kept, 0)
  kept.pass_tick()
  start = kept.center_of(0)
  ticks = each(0, 35, 70)
  for _ in 0..ticks { kept.pass_tick() }
  tab = open_saved(kept)
  wait(500ms)
  expect has_medusa_at(tab, start.x, start.y - 8.0) == (ticks == 0)
  expect has_medusa_at(tab, start.x + 114.0, start.y - 32.0) == (ticks == 35)
}

const out_of_sight = Vector { x: -500.0, y: -500.0 }

// The places, `step` apart, that a tap takes for open water though they're next to an animal.
fn just_outside_the_animals(tank: Tank, step: F64) -> List<Vector> {
  (across, down) = ((960.0 / step).to_int_clamped(), (560.0 / step).to_int_clamped())
  places = List.filled_by(across * down, at => Vector(F64(at % across), F64(at / across)) * step)
  is_on_one = places.map(place => tank.animal_at(place) is not none)
  var edge = List<Vector>()
  for at in across..places.size - across {
    if not is_on_one[at] and [-across, -1, 1, across].any(way => is_on_one[at + way]) {
      edge.push(places[at])
    }
  }

  edge
}

// Any part that stuck out would cross an outline's edge. A Rapallo's glow has little red in it, and
// its lines have plenty. The followed one is left out, since its name is drawn beside it.
test "no part of any animal is drawn where a tap would serve a meal" {
  set_time_limit(2m)
  kept = with_body_at(well_kept_until(3179, seed: 0), 0, out_of_sight)
  var empty = copy kept
  for id in 0..kept.bodies.size { empty = with_body_at(empty, id, out_of_sight) }
  tab = open_saved(kept)
  wait(500ms)
  scale = tab.bounding_box(css("#tank")).width / 960.0
  edge = just_outside_the_animals(kept, 3.0).map(place => place * scale)
  reds = edge.map(it => tab.color_at(css("#tank"), it.x, it.y).r)
  water = open_saved(empty)
  wait(500ms)
  for at, it in edge {
    if reds[at] > 40 {
      expect reds[at] - water.color_at(css("#tank"), it.x, it.y).r < 25
    }
  }

  expect edge.size > 1000
}
