import widgets/dialog
import widgets/tooltips { Tooltips }
import ./game
import ./views/controls
import ./views/evening { Evening }
import ./views/play { Play }

view Page() {
  <div
    class="dark"
    on.keydown={if not game.day.is_over() { controls.press_key(event) }}
    on.keyup={game.lift_key(event)}
  >
    if game.day.is_over() { <Evening/> } else { <Play/> }
    <dialog.ConfirmDialog/>
    <Tooltips/>
  </div>
}
