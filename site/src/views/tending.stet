// What can be done to a root or the tips. Each control tries its move, and says what comes of it.
import ../advice { promise_for }
import ../play
import ../rules/game { Game }
import ../rules/outlook { Verdict }
import ../rules/roots { thicker, trunk }
import ../rules/water { drops_a_unit, full_pull }

fn in_units(drops: Int) -> Text { (F64(drops) / F64(drops_a_unit)).to_fixed(1) }

fn extra_water(wetter: Game, drier: Game) -> Text {
  in_units(max(wetter.flow().drops() - drier.flow().drops(), 0))
}

fn thickening_effect(game: Game, root: Size) -> Text {
  stretches = game.fig.roots.bottleneck(root)
  first = stretches.first() else return "It's as thick as it gets"
  price = game.fig.price_to_thicken(root)
  after = game.after(:thicken(root)) else return "Needs {price} sugar"
  girth = thicker(game.fig.roots.all[first].girth)
  added = after.fig.roots.upkeep() - game.fig.roots.upkeep()
  burden = if added > 0 { ", +{added} upkeep" } else { "" }
  "{price} sugar makes a {girth.name}: +{extra_water(after, game)} water{burden}"
}

fn abandoning_effect(game: Game, after: Game) -> Text {
  lost = game.fig.roots.living().size - after.fig.roots.living().size
  saved = game.fig.roots.upkeep() - after.fig.roots.upkeep()
  saving = if saved > 0 { ", −{saved} upkeep" } else { "" }
  "{lost.with_noun("stretch", "stretches")}: −{extra_water(game, after)} water{saving}"
}

pub view ChosenRoot(game: Game, at: Size, verdict: Verdict) {
  (root, flow) = (game.fig.roots.all[at], game.flow())

  <section class="tending" aria-label="The chosen root" tabindex="-1">
    if at == trunk {
      <h3>"The trunk"</h3>
      <p>"All the water passes through here. Choose a root to thicken or abandon it."</p>
    } else {
      <h3>"A {root.girth.name} in {game.land.spots[root.spot].ground.label}"</h3>
      <p>
        "It carries {in_units(flow.carried[at])} water, and feels {100 * flow.pull[at] / full_pull}% of the leaves' pull."
      </p>
      <Deed
        name="Thicken"
        effect={thickening_effect(game, at)}
        promise={promise_for(game, :thicken(at), verdict)}
        disabled={game.after(:thicken(at)) is none}
        on.click={play.make(:thicken(at))}
      />
    }
    if game.after(:abandon(at)) is some(after) {
      <Deed
        name="Abandon"
        effect={abandoning_effect(game, after)}
        promise={promise_for(game, :abandon(at), verdict)}
        on.click={play.make(:abandon(at))}
      />
    }
    if game.has_subject(:rest(at)) {
      <Deed
        name="Rest"
        effect="Its tip stops until you nudge it"
        promise={promise_for(game, :rest(at), verdict)}
        on.click={play.make(:rest(at))}
      />
    }
  </section>
}

pub view UnguidedTips(game: Game, verdict: Verdict) {
  count = game.fig.tips.count(tip => not tip.is_guided())

  if count > 0 {
    <Deed
      name="Rest tips"
      effect="Stop {count.with_noun("unguided tip", "unguided tips")} to save sugar"
      promise={promise_for(game, :rest_unguided, verdict)}
      on.click={play.make(:rest_unguided)}
    />
  }
}

pub view RockSwitch(game: Game, verdict: Verdict) {
  is_on = game.fig.keeps_out_of_rock
  effect = if is_on { "On: only nudges enter it" } else { "Off: any tip may enter it" }
  promise = promise_for(game, :keep_out_of_rock(not is_on), verdict)

  <label class="rock-switch">
    <input
      type="checkbox"
      role="switch"
      aria-label="Keep out of rock"
      aria-description={describe_deed(effect, promise)}
      checked={is_on}
      on.change={play.make(:keep_out_of_rock(checked))}
    />
    <DeedWords name="Keep out of rock" effect={effect} promise={promise}/>
  </label>
}

fn describe_deed(effect: Str, promise: Text?) -> Text {
  if promise is some(sequel) { "{effect}. {sequel}" } else { "{effect}" }
}

view Deed(name: Str, effect: Str, promise: Text?, ...button) {
  <button class="deed" aria-label={name} aria-description={describe_deed(effect, promise)} ...>
    <DeedWords name={name} effect={effect} promise={promise}/>
  </button>
}

view DeedWords(name: Str, effect: Str, promise: Text?) {
  <b>{name}</b>
  <span>{effect}</span>
  if promise is some(sequel) { <small>{sequel}</small> }
}
