// How the game turned out, and the ways to start another.
import browser
import icons { Icon }
import widgets/dialog
import ../hand
import ../play
import ../rules/calendar { weather_in, year_of }
import ../rules/game { Game }
import ./bars

table title(is_alive: Bool, curtain: Int) -> Str {
  false | _      => "The fig has withered"
  true  | 0      => "Alive, but only just"
  true  | 1..=2  => "A lifeline"
  true  | 3..=6  => "A fringe of roots"
  true  | 7..=13 => "A curtain of roots"
  true  | _      => "A cathedral of roots"
}

fn story(game: Game) -> Text {
  year = year_of(game.season() - 1)
  match (game.fig.is_alive(), game.curtain()) {
    (false, 0) => "It died in year {year}, with no root in the cenote. The rock now shows the ways that you could have taken."
    (false, _) => "It died in year {year}, with the cenote in its grasp. A thicker root would have lifted more of that water."
    (true, 0) =>
      "It outlasted three droughts with no root in the cenote. The pool is still waiting."
    (true, _) => "Three droughts have come and gone. The choices that outlived them hang above the pool, drinking."
  }
}

fn begin(seed: Int) {
  hand.let_go()
  play.begin(seed)
}

fn another_seed() -> Int { 1000 + Random.below(1_000_000_000) }

pub action start_over() {
  skip if running

  is_sure = play.game.is_over()
    or await dialog.confirm(
      "Give up this fig?",
      detail: "You'll start again on new ground.",
      accept: "Give it up",
      is_destructive: true,
    )
  if is_sure { begin(another_seed()) }
}

action save_picture() {
  skip if running

  canvas = document.element("canvas#land")
  picture = await canvas.blob("image/png") else return
  Files.download(File([picture], "roots-to-the-cenote.png", type: "image/png"))
}

pub view Ending(game: Game) {
  <section class="ending">
    <h2 tabindex="-1" autofocus>{title(game.fig.is_alive(), game.curtain())}</h2>
    <p>{story(game)}</p>
    <dl class="gauges">
      <div class="water">
        <dt>"Roots"</dt>
        <dd>"{game.curtain()}"</dd>
        <dd>"in the pool"</dd>
      </div>
      <div class="leaves">
        <dt>"Leaves"</dt>
        <dd>"{if game.fig.is_alive() { game.fig.leaves } else { 0 }}"</dd>
        <dd>"still green"</dd>
      </div>
      <div class="sugar">
        <dt>"Sugar"</dt>
        <dd>"{game.history.sum(ledger => ledger.made)}"</dd>
        <dd>"made in all"</dd>
      </div>
    </dl>
    <WaterChart game={game}/>

    // These appear under the pointer, so they wait until a double click would be over.
    <button class="primary" disabled={play.pass_season.running} on.click={begin(another_seed())}>
      "Plant on new ground"
    </button>
    <button disabled={play.pass_season.running} on.click={begin(play.seed)}>
      "Try this ground again"
    </button>
    <button class="ghost" on.click={save_picture()}>
      <Icon name={icons.download}/>"Save the picture"
    </button>
  </section>
}

view WaterChart(game: Game) {
  most = max(game.history.map(ledger => ledger.water).max() else 0, 1)

  <h3>"Water, season by season"</h3>
  <ol class="chart">
    for season, ledger in game.history key season {
      weather = weather_in(season)
      label = "Year {year_of(season)}, {weather.label}: {ledger.water} water"
      <li
        id="water-{season}"
        tabindex={if season == 0 { 0 } else { -1 }}
        class="weather-{weather.name}"
        style.height="{100.0 * F64(ledger.water) / F64(most)}%"
        aria-label={label}
        data-tip={label}
        on.keydown={bars.move_along(event, "water", season, game.history.size)}
      ></li>
    }
  </ol>
}
