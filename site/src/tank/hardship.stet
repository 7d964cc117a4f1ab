// What the sea, the keeper and time itself do to an animal.
import ./sea { Weather }
import ./space { Vector }
import ../life/animal { Animal, Conditions, Worry }
import ../life/units { Level, ticks_per_day }

// This is far less than a reversal takes, so a medusa that waits for hunger has left it too late.
const hungry_below = 1200
const medusa_prime_ticks = 20 * ticks_per_day
pub const worst_churn_strain = 260
const slug_reach = 45.0
const slug_bite = 45

// In its season, a sea slug crosses the floor once, from left to right.
pub fn slug_x(progress: F64) -> F64 { progress * (space.width + 200.0) - 120.0 }

pub data Surroundings { weather: Weather, tick: Size, place: Vector, churn: F64 = 0.0 }

pub fn conditions(animal: Animal, around: Surroundings, food: Level) -> Conditions {
  strains = strains_on(animal, around)
  Conditions {
    food,
    drain: drain_on(animal, around),
    strain: strains.sum(((_, amount)) => amount),
    worry: strains.max_by(((_, amount)) => amount)?.0 else around.weather.worry,
    is_fit_for_swimmers: not around.weather.is_hard(),
  }
}

fn strains_on(animal: Animal, around: Surroundings) -> List<(Worry, Int)> {
  [
    (around.weather.worry, around.weather.strain),
    (:stirring, (around.churn * worst_churn_strain).to_int_clamped()),
    (:hunger, if animal.reserves < hungry_below { 70 } else { 0 }),
    (
      :old_age,
      if animal.stage == :medusa and animal.stage_age > medusa_prime_ticks { 32 } else { 0 },
    ),
  ]
}

fn drain_on(animal: Animal, around: Surroundings) -> Level {
  if animal.stage.is_swimmer() { return sea.drain(around.weather, around.tick) }
  gap = slug_x(sea.season_progress(around.tick)) - around.place.x
  if around.weather == :slugs and gap.abs() < slug_reach { slug_bite } else { 0 }
}
