import icons { Icon }
import widgets/dialog
import widgets/toasts
import widgets/tooltips
import ./keys
import ./play
import ./views/ending { Ending }
import ./views/help { Help }
import ./views/panel { SeasonPanel }
import ./views/stage { Stage }

view Page() {
  var shows_help = false

  <main class="game dark" on.keydown={keys.press(event)}>
    <Stage/>
    <div id="panel" class="panel">
      <header>
        <h1>"Roots to the Cenote"</h1>
        <button
          class="ghost icon"
          aria-label="How to play"
          data-tip="How to play"
          on.click={@shows_help = true}
        >
          <Icon name={icons.circle_question_mark}/>
        </button>
        <button
          class="ghost icon"
          aria-label="Start over"
          data-tip="Start over"
          on.click={ending.start_over()}
        >
          <Icon name={icons.rotate_ccw}/>
        </button>
      </header>
      if play.outlook is some(outlook) {
        <SeasonPanel game={play.game} outlook={outlook}/>
      } else {
        <Ending game={play.game}/>
      }
    </div>
    if @shows_help { <Help on.close={@shows_help = false}/> }
    <dialog.ConfirmDialog/>
    <toasts.ToastList/>
    <tooltips.Tooltips/>
  </main>
}
