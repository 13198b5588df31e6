import icons { Icon }
import widgets/dialog
import widgets/toasts
import widgets/tooltips
import ./hand
import ./play
import ./views/accounts { Budget, Gauges }
import ./views/almanac { Almanac }
import ./views/ending { Ending }
import ./views/stage { Stage }
import ./views/tending { ChosenRoot, UnguidedTips }

view Page() {
  <main class="game dark">
    <Stage/>
    <div class="panel">
      <header>
        <h1>"Roots to the Cenote"</h1>
        <button
          class="ghost icon"
          aria-label="Start over"
          data-tip="Start over"
          on.click={ending.start_over()}
        >
          <Icon name={icons.sprout}/>
        </button>
      </header>
      <Almanac season={play.game.season()}/>
      if play.next is some(next) and next.history.last() is some(ledger) {
        <Gauges game={play.game} ledger={ledger}/>
        if hand.chosen is some(root) {
          <ChosenRoot game={play.game} at={root}/>
        } else {
          <UnguidedTips game={play.game}/>
        }
        <Budget ledger={ledger} sugar_left={next.fig.sugar}/>
        <footer>
          <button disabled={not play.can_undo} on.click={play.undo()}>
            <Icon name={icons.undo_2}/>"Undo"
          </button>
          <button class="primary" on.click={play.pass_season()}>"Let the season pass"</button>
        </footer>
      } else {
        <Ending game={play.game}/>
      }
    </div>
    <dialog.ConfirmDialog/>
    <toasts.ToastList/>
    <tooltips.Tooltips/>
  </main>
}
