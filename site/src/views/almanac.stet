// Where the game is in its six years, when the droughts come, and how the leaves fare in them.
import icons { Icon }
import widgets/floating
import ../rules/calendar { drought_length, forecast, seasons_until_drought, weather_in, year_of }
import ../rules/fig { fewest_leaves, most_leaves }
import ../rules/outlook { Outlook }
import ./bars

fn drought_news(season: Size) -> Text {
  wait = seasons_until_drought(season) else return "The droughts are over."
  length = drought_length(season + wait)
  match wait {
    0 if length == 1 => "The drought breaks after this season."
    0 => "The drought has {length} seasons to run."
    1 => "A {length}-season drought begins next season."
    else => "A {length}-season drought begins in {wait} seasons."
  }
}

fn describe_season(at: Size, now: Size, outlook: Outlook) -> Text {
  name = "Year {year_of(at)}: {weather_in(at).label}"
  ledger = outlook.seasons.get(at) else return name
  (source, starve) = if at < now { ("Past", "starved") } else { ("Outlook", "will starve") }
  var text = "{name}. {source}: {ledger.water} water, {ledger.thirst} needed, "
  text.add("ending with {ledger.leaves.with_noun("leaf", "leaves")} and {ledger.sugar} sugar.")
  if ledger.starved > 0 {
    text.add(" {ledger.starved.with_noun("stretch", "stretches")} {starve}.")
  }

  if outlook.verdict == :dies(at) { text.add(" The fig dies.") }
  text
}

// In percent. The square root leaves room at the bottom, where one leaf can decide the game.
fn height_of(leaves: Size) -> F64 { 100.0 * (F64(leaves) / F64(most_leaves)).sqrt() }

pub view Almanac(season: Size, outlook: Outlook) {
  <section class="almanac">
    <h2 aria-live="polite">"Year {year_of(season)} · {weather_in(season).label}"</h2>
    <Calendar now={season} outlook={outlook}/>
    <p class="droughts">{drought_news(season)}</p>
    <p>
      "Hollow bars are the outlook for the leaves, if this season passes and you then only rest unguided tips."
    </p>
  </section>
}

view Calendar(now: Size, outlook: Outlook) {
  // A finger gets no tooltips, so the season that it last touched has a box of its own.
  var touched: Size? = none

  fn touch(event: PointerEvent) {
    if not event.touch { return }
    @touched =
      (F64(forecast.size) * event.x / event.width).floor().to_int_clamped(0, forecast.size - 1)
  }

  task put_away {
    run while @touched is not none

    await Window.wait_for_press_outside(".calendar ol")
    @touched = none
  }

  <div class="calendar">
    <div class="plot" aria-hidden="true">
      <div class="lifeline" style.height="{height_of(fewest_leaves)}%">"{fewest_leaves}"</div>
    </div>
    <ol
      aria-label="The seasons"
      on.pointerdown={touch(event)}
      on.pointermove={touch(event)}
      on.pointercancel={@touched = none}
      on.keydown={@touched = none}
    >
      for at, weather in forecast key at {
        label = describe_season(at, now, outlook)
        <li
          id="season-{at}"
          tabindex={if at == now { 0 } else { -1 }}
          class.past={at < now}
          class.now={at == now}
          class.touched={at == @touched}
          aria-label={label}
          data-tip={label}
          on.keydown={bars.move_along(event, "season", at, forecast.size)}
        >
          <div class="plot">
            if outlook.verdict == :dies(at) { <Icon name={icons.x}/> }
            if outlook.seasons.get(at) is some(ledger) {
              <div class="foliage" style.height="{height_of(ledger.leaves)}%"></div>
            }
          </div>
          <div class="sky"><div class="weather-{weather.name}"></div></div>
        </li>
      }
    </ol>
    if @touched is some(at) {
      <floating.Panel
        id="touched-season"
        anchor={:element("#season-{at}")}
        placement={floating.Placement { side: :top, align: :center }}
        popup_class="figures"
      >
        <p role="tooltip">{describe_season(at, now, outlook)}</p>
      </floating.Panel>
    }
  </div>
}

expect drought_news(13) == "A 2-season drought begins next season."
expect drought_news(20) == "The drought has 4 seasons to run."
expect drought_news(7) == "The drought breaks after this season."
