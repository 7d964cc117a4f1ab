// What an experienced keeper would do next.
import ./budding
import ./fright
import ./hardship { Surroundings }
import ./sea
import ./tank { Tank }
import ./tide
import ../life/animal { Animal }
import ../life/laws { is_living }

// Each case that names an animal holds its id.
pub type Advice =
  | watch_larva
  | feed(Size, Purpose)
  | frighten(Size)
  | send(Size)
  | brace
  | wait_it_out
  | enjoy

// What a meal is for. A medusa needs 40% to reverse, and some more than that to afford a fright.
pub type Purpose = to_reverse | to_afford_a_fright | to_survive | to_bud | to_swim

const starving_below = 700

// A bud needs about this long to grow up and put by enough for a reversal.
const days_to_raise_a_bud = 6

// With fewer living than this, the line can't spare one for the sea.
const enough_to_spare_one = 5

// A shrimp this near to an animal's mouth counts as its meal. That takes in a whole meal that has
// sunk to a polyp's foot, about 50 from its head, and is inside the 58 that a polyp can reach.
const served_within = 56.0

pub fn advise(tank: Tank) -> Advice {
  // It never says to frighten a medusa that doesn't have the promise.
  claim if result is :frighten(id) {
    id < tank.colony.animals.size
      and fright.would_reverse(tank.colony.animals[id], tank.seed, tank.tick())
  }

  // It only says to send one that's ready, at high tide, with five or more living.
  claim if result is :send(id) {
    id < tank.bodies.size
      and tank.is_ready(id)
      and tide.is_high(tank.tick())
      and tank.colony.living() >= 5
  }

  // It only promises buds from a polyp that has one to come, room for it, and no orders to swim.
  claim if result is :feed(id, :to_bud) {
    id < tank.bodies.size
      and tank.colony.animals[id].stage == :polyp
      and tank.colony.animals[id].buds < 2
      and tank.colony.animals.count(animal => is_living(animal)) < 16
      and not tank.bodies[id].is_told_to_swim
  }

  // A meal is only to get a polyp swimming if it can't bud, and hasn't been told to go for nothing.
  claim if result is :feed(id, :to_swim) {
    id < tank.bodies.size
      and tank.colony.animals[id].stage == :polyp
      and (tank.colony.animals[id].buds >= 2
        or tank.colony.animals.count(animal => is_living(animal)) == 16)
      and not tank.bodies[id].is_told_to_swim
  }

  // It never names one that's dead or at sea.
  claim if result.subject() is some(id) {
    id < tank.colony.animals.size and is_living(tank.colony.animals[id])
  }

  if tank.colony.animals[0].stage == :larva { return :watch_larva }
  is_hard = tank.weather().is_hard()
  days_left = sea.days_left_in_season(tank.tick())
  is_famine_near = tank.weather() == :famine
    or (days_left == 1 and sea.weather(tank.seed, tank.season() + 1) == :famine)

  if is_famine_near and rescue_from_famine(tank) is some(rescue) { return rescue }
  if tank.weather() is :heatwave | :storm | :freeze and rescue_from_weather(tank) is some(rescue) {
    return rescue
  }

  if is_hard and first_to_feed(tank, is_too_thin) is some(id) { return :feed(id, :to_reverse) }
  if first_to_feed(tank, is_starving) is some(id) { return :feed(id, :to_survive) }
  if is_hard { return :wait_it_out }
  if days_left < days_to_raise_a_bud {
    return if best_to_send(tank) is some(id) { :send(id) } else { :brace }
  }

  feed_idle_polyp(tank) else :enjoy
}

// Does as the advice says, but never sends anyone to sea, which is for the player to choose.
pub fn obey(edit tank: Tank) {
  match advise(tank) {
    :frighten(id) => tank.frighten(id)
    :feed(id, _) => _ = tank.feed(id)
    else => {}
  }
}

// The animal that the advice is about, if there is one.
pub fn Advice.subject(self) -> Size? {
  if self is :feed(id, _) | :frighten(id) | :send(id) { id } else { none }
}

// A famine frightens nobody in time, so every medusa that could reverse needs the keeper, once.
// They're helped in turn, so one's meal is meant to come before a younger one's fright.
fn rescue_from_famine(tank: Tank) -> Advice? {
  for id, animal in tank.colony.animals {
    if not is_well_fed_medusa(animal) { continue }
    if outcome_unfed(tank, id, tank.bodies[id].frightened_until) == :reverses { continue }
    if help_to_reverse(tank, id) is some(help) { return help }
  }

  none
}

// Heat, cold and storms frighten a medusa themselves, so it only needs the keeper if they're too
// slow. Unlike in a famine, every fright is meant to come before any meal.
fn rescue_from_weather(tank: Tank) -> Advice? {
  season_end = (tank.season() + 1) * sea.season_ticks
  var first_meal: Advice? = none
  for id, animal in tank.colony.animals {
    if not is_well_fed_medusa(animal) { continue }
    if outcome_unfed(tank, id, season_end) != :is_worn_down { continue }
    help = help_to_reverse(tank, id)
    if help is some(:frighten(_)) { return help }
    if first_meal is none { first_meal = help }
  }

  first_meal
}

// A fright for a medusa that has the promise, and a meal for one that has only the warning.
fn help_to_reverse(tank: Tank, id: Size) -> Advice? {
  if fright.would_reverse(tank.colony.animals[id], tank.seed, tank.tick()) { return :frighten(id) }
  if can_feed(tank, id) { :feed(id, :to_afford_a_fright) } else { none }
}

// A medusa is worn down if it falls under 40% before it reverses.
type Outcome = reverses | is_worn_down | holds_out

// What would become of a well-fed medusa by the tick `end`, if it ate nothing more. A fright that's
// under way counts, but churning water doesn't, since it may drift out of that.
fn outcome_unfed(tank: Tank, id: Size, end: Size) -> Outcome {
  body = tank.bodies[id]
  var medusa = copy tank.colony.animals[id], weather = tank.weather()
  for tick in tank.tick()..end {
    if tick % sea.season_ticks == 0 { weather = sea.weather(tank.seed, sea.season_at(tick)) }
    churn = if body.is_frightened_at(tick) { 1.0 } else { 0.0 }
    around = Surroundings { weather, tick, place: body.position, churn }
    medusa.pass_tick(hardship.conditions(medusa, around, 0))
    if medusa.stage != :medusa { return :reverses }
    if not medusa.is_well_fed() { return :is_worn_down }
  }

  :holds_out
}

// The ready medusa with the most returns, and the oldest of those.
fn best_to_send(tank: Tank) -> Size? {
  if not tide.is_high(tank.tick()) or tank.colony.living() < enough_to_spare_one { return none }
  ready = tank.living_ids().filter(id => tank.is_ready(id))
  ready.min_by(id => (-tank.colony.animals[id].returns(), -tank.colony.animals[id].age))
}

fn feed_idle_polyp(tank: Tank) -> Advice? {
  for id in tank.living_ids() {
    if not (is_idle_polyp(tank.colony.animals[id]) and can_feed(tank, id)) { continue }
    match budding.plan_of(tank, id) {
      :bud => return :feed(id, :to_bud)
      :swim_off => return :feed(id, :to_swim)
      :go_as_told => {}  // It needs no meal for that.
    }
  }

  none
}

fn first_to_feed(tank: Tank, is_wanted: fn(Animal) -> Bool) -> Size? {
  tank.living_ids().first_where(id => is_wanted(tank.colony.animals[id]) and can_feed(tank, id))
}

// This passes over an animal that already has a meal in front of it.
fn can_feed(tank: Tank, id: Size) -> Bool { tank.meals > 0 and not is_served(tank, id) }

fn is_served(tank: Tank, id: Size) -> Bool {
  mouth = tank.center_of(id)
  tank.food.morsels.any(
    morsel => morsel.dish == :shrimp and morsel.position.distance_to(mouth) < served_within
  )
}

fn is_well_fed_medusa(animal: Animal) -> Bool {
  animal.is_alive() and animal.stage == :medusa and animal.is_well_fed()
}

fn is_too_thin(animal: Animal) -> Bool { animal.stage == :medusa and not animal.is_well_fed() }

fn is_starving(animal: Animal) -> Bool { animal.reserves < starving_below }

fn is_idle_polyp(animal: Animal) -> Bool { animal.stage == :polyp and not animal.is_well_fed() }
