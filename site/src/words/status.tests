import ../helpers/tanks { varied_sea }
import ../life/animal { Conditions, grown_to, medusa_brought_to }
import ../life/founders { genes_of }
import ../life/units { Level }
import ../tank/sea { Weather }
import ../tank/tank { tank_of_one }

// What it says on the first tick of such a season.
fn describe_in(animal: Animal, weather: Weather) -> Str {
  var season = 0
  while sea.weather(varied_sea, season) != weather { season += 1 }
  describe(tank_of_one(animal, varied_sea, season * sea.season_ticks), 0)
}

test "a well-fed polyp says that it's waiting in every hard season" {
  var polyp = Animal.larva(genes_of(:rapallo))
  for _ in 0..100 { polyp.pass_tick(Conditions { food: 200 }) }
  expect describe_in(polyp, :slugs) == "Growing a swimmer."
  for weather in [Weather.heatwave, :storm, :freeze, :famine] {
    expect describe_in(polyp, weather) == "Waiting out the season."
  }
}

fn medusa_says(reserves: Level, stress: Level) -> Text {
  describe_in(medusa_brought_to(reserves, stress), :fair)
}

test medusa_says {
  4014, 6999 => "It would reverse if it were frightened."
  4013, 6999 => "It may be too thin by the time a fright takes hold."
  4000, 6999 => "It may be too thin by the time a fright takes hold."
  4392, 0    => "It would reverse if it were frightened."
  4391, 0    => "It may be too thin by the time a fright takes hold."
  3999, 6999 => "Too thin to reverse if trouble comes."
  3999, 7000 => "Frightened, but too thin to reverse."
  4000, 7000 => "Growing young. Nothing can stop it now."
  0, 7000    => "Its reserves ran out."
}

// One tick can bring a full medusa to any of these levels.
type Reachable = Int where 0 <= it <= 9986

test "a medusa says that a fright would reverse it just when one does" (
  reserves: Reachable,
  stress: Reachable,
) {
  var medusa = medusa_brought_to(reserves, stress)
  if medusa.stage != :medusa { return }
  is_promised = describe_in(medusa, :fair) == "It would reverse if it were frightened."

  // This is all that one press does to it, in a mild sea with no food.
  for _ in 0..30 { medusa.pass_tick(Conditions { strain: 260 }) }
  expect is_promised == (medusa.stage == :shrinking)
}

// A fright takes 28 ticks, which cost 14 each until the famine begins on tick 2160, and then 20.
test "the promise allows for a famine that would begin before the fright took hold" {
  (tick, needed) = each((2132, 4392), (2133, 4560), (2879, 4560), (2880, 4392))
  expect describe(tank_of_one(medusa_brought_to(needed, 0), 1, tick), 0)
    .starts_with("It would reverse")
  expect describe(tank_of_one(medusa_brought_to(needed - 1, 0), 1, tick), 0)
    .starts_with("It may be too thin")
}

expect describe_in(grown_to(:larva), :bloom) == "Sinking toward a place to settle."
expect describe_in(grown_to(:ephyra), :storm) == "A young swimmer. It can't reverse yet."
expect describe_in(grown_to(:blob), :storm) == "Remaking itself, cell by cell."
