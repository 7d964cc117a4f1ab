// This season and the next three, and the tide.
import icons { Icon }
import ../game
import ../tank/sea { Weather }
import ../tank/tide
import ../words/hints

pub view Forecast() {
  live current = game.tank.season()

  <ol aria-label="Forecast">
    for season in @current..@current + 4 { <Season season={season} is_now={season == @current}/> }
  </ol>
  <p class="tide" class.high={tide.is_high(game.tank.tick())}>
    <Icon name={icons.waves}/>{hints.tide_outlook(game.tank.tick())}
  </p>
}

view Season(season: Size, is_now: Bool) {
  live weather = sea.weather(game.tank.seed, season)
  live days_left = sea.days_left_in_season(game.tank.tick())

  <li class.hard={@weather.is_hard()} class.risky={@weather == :slugs} class.now={is_now}>
    <small>
      "{sea.season_name(season)}"
      if is_now {
        ", " <span class="days-left">"{@days_left.with_noun("day", "days")} left"</span>
      } else {
        <span class="detail">", year {sea.year_of(season)}"</span>
      }
    </small>
    <strong><WeatherIcon weather={@weather}/>{@weather.label}</strong>
    <small class="detail">{hints.outlook(@weather)}</small>
    if is_now {
      <span class="elapsed" style.width="{100.0 * sea.season_progress(game.tank.tick())}%"></span>
    }
  </li>
}

view WeatherIcon(weather: Weather) {
  <Icon
    name={match weather {
      :bloom => icons.sparkles
      :fair => icons.sun
      :slugs => icons.snail
      :heatwave => icons.flame
      :storm => icons.cloud_lightning
      :freeze => icons.snowflake
      :famine => icons.hourglass
    }}
  />
}
