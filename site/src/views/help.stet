// How to play.
import widgets/dialog
import widgets/shortcuts
import ../keys
import ../rules/fig { fewest_leaves }
import ../rules/land { Ground }

pub view Help(on.close) {
  <dialog.Dialog class="help" aria-label="How to play" on.close={on.close()}>
    <h2 tabindex="-1" autofocus>"How to play"</h2>
    <p>
      "Bring the fig through six years and three droughts, and hang as many roots in the pool as you can."
    </p>
    <ul>
      <li>
        <b class="water">"Nudge. "</b>
        "Click a spot, and the nearest root grows toward it, two cracks a season. Drag from a root to send that one. "
        "A stretch costs {Ground.soil.toll} sugar in soil and {Ground.rock.toll} in limestone. The bigger a blue bead, the damper its spot."
      </li>
      <li>
        <b class="leaves">"Green tips are unguided. "</b>
        "Each season they take the dampest crack beside them, and spend your sugar on it, unless you rest them. Arrows show what will grow."
      </li>
      <li>
        <b>"Keep out of rock. "</b>
        "While this switch is on, unguided tips stay out of limestone and rain pockets. Nudges still go anywhere. "
        "A tip whose dampest crack is in the rock waits, and doesn't take a drier one. It spends nothing, and chooses afresh each season. Flipping it is free, and it stays as you set it."
      </li>
      <li>
        <b>"Thicken or abandon. "</b>
        "Click a root. Thickening widens the thinnest stretches between it and the trunk, so more water rises, but upkeep goes up. Abandoning cuts off all that lies beyond it."
      </li>
      <li>
        <b class="sugar">"Each leaf turns one water into one sugar. "</b>
        "Spare water opens leaves, and thirst drops them. With fewer than {fewest_leaves}, the fig dies."
      </li>
      <li>
        <b>"The outlook "</b>
        "is the rest of the game if you let this season pass as it stands, then rest the unguided tips each season and do nothing else. Nudges carry on as sugar allows. "
        "The panel gives its verdict, and a button or a caption says if its move would change that."
      </li>
      <li>
        <b>"The calendar "</b>
        "charts the leaves over the weather: solid for the past, and hollow for the outlook. The dashed line is {fewest_leaves} leaves, and a cross is the fig's death. "
        "Point at a season or touch it for its figures. In the picture, a cross marks a stretch that will starve this season."
      </li>
    </ul>
    <h3>"Keys"</h3>
    <p>
      "Tab to the picture, and the arrow keys move from spot to spot. Enter clicks. In place of a drag, press Space on a root, and again where it should go. The arrow keys also go along the calendar."
    </p>
    <shortcuts.Sheet commands={keys.commands}/>
    <button class="primary" on.click={on.close()}>"Back to the fig"</button>
  </dialog.Dialog>
}
