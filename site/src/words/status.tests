import ../life/animal { Conditions }
import ../life/founders { genes_of }

test "a well-fed polyp says that it's waiting in every hard season" {
  var polyp = Animal.larva(genes_of(:rapallo))
  for _ in 0..100 { polyp.pass_tick(Conditions { food: 200 }) }
  expect describe(polyp, :slugs) == "Growing a swimmer."
  for weather in [Weather.heatwave, :storm, :freeze, :famine] {
    expect describe(polyp, weather) == "Waiting out the season."
  }
}
