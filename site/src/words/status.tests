import ../life/animal { Conditions, grown_to, medusa_brought_to }
import ../life/founders { genes_of }
import ../life/units { Level }

test "a well-fed polyp says that it's waiting in every hard season" {
  var polyp = Animal.larva(genes_of(:rapallo))
  for _ in 0..100 { polyp.pass_tick(Conditions { food: 200 }) }
  expect describe(polyp, :slugs) == "Growing a swimmer."
  for weather in [Weather.heatwave, :storm, :freeze, :famine] {
    expect describe(polyp, weather) == "Waiting out the season."
  }
}

fn medusa_says(reserves: Level, stress: Level) -> Text {
  describe(medusa_brought_to(reserves, stress), :fair)
}

test medusa_says {
  4000, 6999 => "It would reverse if it were frightened."
  3999, 6999 => "Too thin to reverse if trouble comes."
  3999, 7000 => "Frightened, but too thin to reverse."
  4000, 7000 => "Growing young. Nothing can stop it now."
  0, 7000    => "Its reserves ran out."
}

// One tick can bring a full medusa to any of these levels.
type Reachable = Int where 0 <= it <= 9986

test "a medusa says that a fright would reverse it just when one does" (
  reserves: Reachable,
  stress: Reachable,
) {
  var medusa = medusa_brought_to(reserves, stress)
  if medusa.stage != :medusa { return }
  is_promised = describe(medusa, :fair) == "It would reverse if it were frightened."

  // This food just pays for the tick.
  medusa.pass_tick(Conditions { food: 14, strain: 10_000 })
  expect is_promised == (medusa.stage == :shrinking)
}

expect describe(grown_to(:larva), :bloom) == "Sinking toward a place to settle."
expect describe(grown_to(:ephyra), :storm) == "A young swimmer. It can't reverse yet."
expect describe(grown_to(:blob), :storm) == "Remaking itself, cell by cell."
