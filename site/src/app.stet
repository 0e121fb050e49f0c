import widgets/tooltips { Tooltips }
import ./game
import ./views/play { Play }

view Page() {
  <div class="dark" on.keydown={game.press_key(event)} on.keyup={game.lift_key(event)}>
    <Play/>
    <Tooltips/>
  </div>
}
