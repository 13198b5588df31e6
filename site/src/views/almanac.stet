// Where the game is in its six years, and when the droughts come.
import ../rules/calendar { drought_length, forecast, seasons_until_drought, weather_in, year_of }
import ./bars

fn drought_news(season: Size) -> Text {
  wait = seasons_until_drought(season) else return "The droughts are over."
  length = drought_length(season + wait)
  match wait {
    0 if length == 1 => "The drought breaks after this season."
    0 => "The drought has {length} seasons to run."
    1 => "A {length}-season drought begins next season."
    else => "A {length}-season drought begins in {wait} seasons."
  }
}

pub view Almanac(season: Size) {
  <section class="almanac">
    <h2 aria-live="polite">"Year {year_of(season)} · {weather_in(season).label}"</h2>
    <ol aria-label="The seasons">
      for at, weather in forecast key at {
        label = "Year {year_of(at)}: {weather.label}"
        <li
          id="season-{at}"
          tabindex={if at == season { 0 } else { -1 }}
          class="weather-{weather.name}"
          class.past={at < season}
          class.now={at == season}
          aria-label={label}
          data-tip={label}
          on.keydown={bars.move_along(event, "season", at, forecast.size)}
        ></li>
      }
    </ol>
    <p class="droughts">{drought_news(season)}</p>
    <p>"The outlook assumes that this season passes as it stands, and that you then only rest unguided tips."</p>
  </section>
}

expect drought_news(13) == "A 2-season drought begins next season."
expect drought_news(20) == "The drought has 4 seasons to run."
expect drought_news(7) == "The drought breaks after this season."
