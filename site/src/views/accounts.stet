// What the tree holds, and what this season will do to it.
import icons { Icon }
import ../rules/fig { Ledger }
import ../rules/game { Game }

pub view Gauges(game: Game, ledger: Ledger) {
  change = ledger.leaf_change

  <dl class="gauges">
    <div class="water">
      <dt><Icon name={icons.droplet}/>"Water"</dt>
      <dd>"{ledger.water}"</dd>
      <dd class.short={ledger.water < ledger.thirst}>"{ledger.thirst} needed"</dd>
    </div>
    <div class="leaves">
      <dt><Icon name={icons.leaf}/>"Leaves"</dt>
      <dd>"{game.fig.leaves}"</dd>
      <dd class.short={change < 0}>
        if change > 0 {
          "{change} will open"
        } else if change < 0 {
          "{-change} will fall"
        } else {
          "steady"
        }
      </dd>
    </div>
    <div class="sugar">
      <dt><Icon name={icons.hexagon}/>"Sugar"</dt>
      <dd>"{game.fig.sugar}"</dd>
      <dd>"in store"</dd>
    </div>
  </dl>
}

pub view Budget(ledger: Ledger) {
  <section class="budget">
    <h3>"Sugar, when this season passes"</h3>
    <dl>
      <div><dt>"Made by the leaves"</dt><dd>"+{ledger.made}"</dd></div>
      <div><dt>"Upkeep of the roots"</dt><dd>"−{ledger.upkeep}"</dd></div>
      <div><dt>"Growth at the tips"</dt><dd>"−{ledger.growth}"</dd></div>
      <div><dt>"In store next season"</dt><dd>"{ledger.sugar}"</dd></div>
    </dl>
  </section>
}
