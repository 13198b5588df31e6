import icons { Icon }
import widgets/dialog
import widgets/toasts
import widgets/tooltips
import ./play
import ./views/ending { Ending }
import ./views/panel { SeasonPanel }
import ./views/stage { Stage }

view Page() {
  <main class="game dark">
    <Stage/>
    <div class="panel">
      <header>
        <h1>"Roots to the Cenote"</h1>
        <button
          class="ghost icon"
          aria-label="Start over"
          data-tip="Start over"
          on.click={ending.start_over()}
        >
          <Icon name={icons.sprout}/>
        </button>
      </header>
      if play.next is some(next) {
        <SeasonPanel game={play.game} next={next}/>
      } else {
        <Ending game={play.game}/>
      }
    </div>
    <dialog.ConfirmDialog/>
    <toasts.ToastList/>
    <tooltips.Tooltips/>
  </main>
}
