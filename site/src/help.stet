// The words that say what to do, and what's being shown.
import widgets/dialog
import widgets/shortcuts
import ./keys
import ./lab

pub view Hint() {
  live hint = match (lab.tool, lab.is_frozen) {
    (:hand, false) => "Drag anywhere to pull the magnet."
    (:hand, true) => "Time is frozen. Saw now, and see the loops find new ways round."
    (:saw, _) if lab.marked is not none => "Let go to cut."
    (:saw, false) =>
      "Drag a line across the metal to saw it, then press “{lab.station.experiment.launch_label}”."
    (:saw, true) => "Time is frozen. Drag a line across the loops to saw through them."
    (:solder, _) if lab.marked is not none => "Let go to close the cuts in the band."
    (:solder, false) => "Drag along a cut to solder it shut, or across to bridge it."
    (:solder, true) => "Time is frozen. Solder a cut, and see the loops join up."
  }

  <p class="hint" role="status">{@hint}</p>
}

pub view Key() {
  var is_explaining = false

  <div class="key">
    <span><b class="clockwise">"↻"</b>" Clockwise current"</span>
    <span><b class="anticlockwise">"↺"</b>" Anticlockwise"</span>
    <span><b>"←"</b>" Braking force"</span>
    <span>
      if lab.is_slow { "Shown at a tenth of real speed" } else { "Shown at half speed" }
    </span>
    <button class="link" on.click={@is_explaining = true}>"How it works"</button>
  </div>
  if @is_explaining { <Explanation on.close={@is_explaining = false}/> }
}

view Explanation(on.close) {
  <dialog.Dialog aria-label="How it works" class="explanation" on.close={on.close()}>
    <h2 tabindex="-1" autofocus>"How it works"</h2>
    <p>
      "The magnet passes just in front of the metal, with its north pole toward you. Where its field is growing or fading, it drives current round in loops, called eddies."
    </p>
    <p>
      "Each eddy is a magnet too. The one ahead pushes your magnet away, and the one behind pulls it back, so both slow it, and the metal is dragged along with it. The motion that’s lost becomes heat. When magnet and metal are both still, there’s no current, and nothing to cling with."
    </p>
    <p>
      "Current can’t cross a cut. The page works out every loop from the shape that you’ve left, so saw whatever you like. The metal is 4 mm thick, the magnet weighs 220 g, and the figures are those of real life, at full speed."
    </p>
    <h3>"Solder"</h3>
    <p>
      "Solder closes a cut, and leaves the metal as if it had never been sawn. It reaches 5 mm from the line that you drag, or from a click, so you can close a whole slot, shorten it or bridge it. It adds no metal: the left ring’s gap and the wheel’s holes stay open, and what has fallen off stays off."
    </p>
    <h3>"The notebook"</h3>
    <p>
      "Each launch of yours is a trial, which lasts as long as the chart, or until a drop is timed. Catching the magnet or changing the metal spoils it. The notebook keeps 40 trials for each experiment, and then the oldest that isn’t pinned makes room."
    </p>
    <h3>"Keys"</h3>
    <p>
      "While the picture has the focus, the arrow keys move a cursor, and Space presses or lets go. Hold Shift for longer steps."
    </p>
    <shortcuts.Sheet commands={keys.commands}/>
    <footer><button on.click={on.close()}>"Close"</button></footer>
  </dialog.Dialog>
}
