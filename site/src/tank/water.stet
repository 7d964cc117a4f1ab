// The currents that the keeper makes. A stroke leaves a row of gusts, which fade. One stroke only
// carries things along, but where gusts pile up the water churns, and that frightens swimmers.
import json { Json }
import math { tau }
import ./space { Vector }

const gust_spacing = 36.0
const gust_reach = 95.0
const gust_speed = 1.9
const gust_ticks = 70
const most_gusts = 90

// One straight stroke piles its gusts a little under three deep.
const harmless_depth = 3.0

// A fresh stroke flows at about 5. This leaves out the wobble in a sideways one, and the last of
// one that's fading.
const least_rise = 0.5

pub data Gust {
  position: Vector,
  direction: Vector,
  ticks_left: Int = gust_ticks,
  // It's false in a whirl, and in a save from before there were tides, which doesn't say.
  is_from_stroke: Bool = false,
}

pub Gust is Json

// From 1 when it's new to 0 when it's gone.
pub fn Gust.strength(self) -> F64 { F64(@ticks_left) / F64(gust_ticks) }

fn Gust.weight_at(self, place: Vector) -> F64 {
  (dx, dy) = (place.x - @position.x, place.y - @position.y)
  closeness = max(0.0, 1.0 - (dx * dx + dy * dy) / (gust_reach * gust_reach))
  closeness * closeness * @strength()
}

pub data Water { gusts: List<Gust> = [] }
pub Water is Json

// Leaves evenly spaced gusts, however often the pointer reports. Returns the place of the last,
// which is where the stroke goes on from.
pub fn Water.stroke(edit self, from: Vector, to: Vector) -> Vector {
  direction = (to - from).with_length(1.0)
  var position = from
  while position.distance_to(to) >= gust_spacing {
    position += direction * gust_spacing
    @add(Gust { position, direction, is_from_stroke: true })
  }

  position
}

// The same as stirring a few quick circles round a place.
pub fn Water.whirl(edit self, center: Vector) {
  for step in 0..16 {
    angle = tau * F64(step) / 16.0
    outward = Vector(angle.cos(), angle.sin())
    @add(Gust { position: center + outward * 42.0, direction: Vector(-outward.y, outward.x) })
  }
}

fn Water.add(edit self, gust: Gust) {
  if @gusts.size >= most_gusts { _ = @gusts.remove(0) }
  @gusts.push(gust)
}

pub fn Water.pass_tick(edit self) {
  for edit gust in @gusts { gust.ticks_left -= 1 }
  @gusts.retain(gust => gust.ticks_left > 0)
}

pub fn Water.flow_at(self, place: Vector) -> Vector {
  var flow = Vector {}
  for gust in @gusts {
    weight = gust.weight_at(place)
    if weight > 0.0 { flow += gust.direction * weight }
  }

  flow.with_length(min(flow.length(), harmless_depth) * gust_speed)
}

// Whether the keeper's own strokes make a rising current here, whatever a whirl is doing.
pub fn Water.lifts_at(self, place: Vector) -> Bool {
  claim if result { @gusts.any(gust => gust.is_from_stroke) }

  strokes = Water { gusts: @gusts.filter(gust => gust.is_from_stroke) }
  not strokes.gusts.is_empty() and strokes.flow_at(place).y <= -least_rise
}

// From 0 in water that's harmless to 1 in the worst.
pub fn Water.churn_at(self, place: Vector) -> F64 {
  depth = @gusts.sum(gust => gust.weight_at(place))
  ((depth - harmless_depth) / 3.0).clamp(0.0, 1.0)
}
