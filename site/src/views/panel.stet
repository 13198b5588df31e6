// The panel beside the picture, while a game is going on.
import icons { Icon }
import ../advice { advice_for, describe_verdict, warning_for }
import ../hand
import ../play
import ../rules/game { Game }
import ../rules/outlook { Outlook }
import ./accounts { Budget, Gauges }
import ./almanac { Almanac }
import ./tending { ChosenRoot, RockSwitch, UnguidedTips }

pub view SeasonPanel(game: Game, outlook: Outlook) {
  // On a phone, the chosen root's buttons are at the top of a panel that may have been scrolled.
  task show_chosen_root {
    run while hand.chosen is not none
    restart on hand.chosen

    Window.scroll("panel", 0, 0)
  }

  ledger = outlook.seasons[game.season()]

  <Almanac season={game.season()} outlook={outlook}/>
  <Gauges game={game} ledger={ledger}/>
  if hand.chosen is some(root) {
    <ChosenRoot game={game} at={root} verdict={outlook.verdict}/>
  } else {
    hint = advice_for(game)
    <section class="advice">
      <h3>{hint.title}</h3>
      <p>{hint.text}</p>
      <UnguidedTips game={game} verdict={outlook.verdict}/>
    </section>
  }
  <RockSwitch game={game} verdict={outlook.verdict}/>
  <Budget ledger={ledger}/>
  <footer>
    <p class="verdict" class.lives={outlook.verdict is :lives(_, _)} role="status">
      "Outlook: {describe_verdict(outlook.verdict)}."
    </p>
    if warning_for(ledger) is some(warning) { <p role="alert">{warning}</p> }
    <button disabled={not play.can_undo} on.click={play.undo()}>
      <Icon name={icons.undo_2}/>"Undo"
    </button>
    <button class="primary" on.click={play.pass_season()}>"Let the season pass"</button>
  </footer>
}
