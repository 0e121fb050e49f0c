import widgets/dialog
import widgets/tooltips { Tooltips }
import ./game
import ./views/controls
import ./views/play { Play }

view Page() {
  <div class="dark" on.keydown={controls.press_key(event)} on.keyup={game.lift_key(event)}>
    <Play/>
    <dialog.ConfirmDialog/>
    <Tooltips/>
  </div>
}
