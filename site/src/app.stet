import icons { Icon }
import widgets/toasts
import widgets/tooltips
import ./hand
import ./play
import ./views/accounts { Budget, Gauges }
import ./views/almanac { Almanac }
import ./views/stage { Stage }
import ./views/tending { ChosenRoot, UnguidedTips }

view Page() {
  <main class="game dark">
    <Stage/>
    <div class="panel">
      <header><h1>"Roots to the Cenote"</h1></header>
      <Almanac season={play.game.season()}/>
      if play.next is some(next) and next.history.last() is some(ledger) {
        <Gauges game={play.game} ledger={ledger}/>
        if hand.chosen is some(root) {
          <ChosenRoot game={play.game} at={root}/>
        } else {
          <UnguidedTips game={play.game}/>
        }
        <Budget ledger={ledger} sugar_left={next.fig.sugar}/>
        <footer>
          <button disabled={not play.can_undo} on.click={play.undo()}>
            <Icon name={icons.undo_2}/>"Undo"
          </button>
          <button class="primary" on.click={play.pass_season()}>"Let the season pass"</button>
        </footer>
      }
    </div>
    <toasts.ToastList/>
    <tooltips.Tooltips/>
  </main>
}
