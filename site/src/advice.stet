// What to tell the player, from where their fig has got to.
import ./rules/calendar { seasons_a_year, year_of }
import ./rules/fig { Ledger, fewest_leaves }
import ./rules/game { Game, Move }
import ./rules/land { Ground }
import ./rules/outlook { Verdict, changed_verdict }

pub table Advice | title: Str                               | text: Str {
  begin          | "Reach the pool before the long drought" | "Click a blue bead to nudge a root toward it, then let the season pass. Start in the wet soil: water becomes sugar, and sugar becomes roots."
  spread         | "Make the most of the rain"              | "Green tips wander into the dampest crack by themselves. Long, thin roots hold water back, so click a root to thicken it."
  dive           | "Pick a crack in the limestone"          | "The soil gives almost nothing in a drought. Click the end of a dark crack to send a root down. Rock is dear, so rest the tips that you don't need."
  search         | "Follow the damp"                        | "A root senses two cracks ahead. Blue rock means that water is near, but it may be just a rain pocket. Two notches in the cave's roof show the ways in."
  drop           | "You've broken through"                  | "Click the pool to let a root down into it."
  thicken        | "The cenote!"                            | "A thread this long lifts only a trickle. Click the root's end in the pool, and thicken it more than once."
  weave          | "Hang the curtain"                       | "Click along the pool to let down more roots. Each one drinks, and each one counts at the end."
}

pub fn advice_for(game: Game) -> Advice {
  if has_root_in(game, :pool) {
    is_thick = game.fig.roots.all.any(
      root => root.is_living
        and root.girth is :rope | :pillar
        and game.land.spots[root.spot].ground == :pool
    )
    return if is_thick { :weave } else { :thicken }
  }

  if has_root_in(game, :roof) { return :drop }
  if has_root_in(game, :rock) { return :search }
  match game.season() {
    0 => :begin
    1..=3 => :spread
    else => :dive
  }
}

fn has_root_in(game: Game, ground: Ground) -> Bool {
  game.fig.roots.all.any(root => root.is_living and game.land.spots[root.spot].ground == ground)
}

// What will go wrong when this season passes, given the ledger that it will leave.
pub fn warning_for(ledger: Ledger) -> Text? {
  if ledger.leaves < fewest_leaves { return "The fig will die this season without more water." }
  if ledger.starved == 0 { return none }
  stretches = ledger.starved.with_noun("stretch", "stretches")
  "Sugar won't cover the upkeep, so {stretches} of root will starve."
}

const ordinals: List<Text> = ["first", "second", "third", "fourth"]

pub fn describe_verdict(verdict: Verdict) -> Text {
  match verdict {
    :dies(season) =>
      "the fig dies in the {ordinals[season % seasons_a_year]} season of year {year_of(season)}"
    :lives(curtain, leaves) => "the fig lives, with {curtain.with_noun("root", "roots")} in the pool and {leaves} leaves at the fewest"
  }
}

// What a move would do to the verdict, which is `now` without it.
pub fn promise_for(game: Game, move: Move, now: Verdict) -> Text? {
  changed_verdict(game, move, now).map(verdict => "Then {describe_verdict(verdict)}")
}
