import widgets/dialog
import widgets/toasts { ToastList }
import widgets/tooltips { Tooltips }
import ./draw/lettering { Lettering, PaintedLettering }
import ./game
import ./speakers { BrowserSpeakers, Speakers }
import ./views/controls
import ./views/evening { Evening }
import ./views/fingers
import ./views/play { Play }
import ./views/week { Week }

with Lettering = PaintedLettering {}
with Speakers = BrowserSpeakers {}

view Page() {
  <div
    class="dark"
    on.keydown={if game.screen == :play { controls.press_key(event) }}
    on.keyup={game.lift_key(event)}
    on.pointerdown={fingers.count(event)}
  >
    match game.screen {
      :week => <Week/>
      :play => <Play/>
      :evening => <Evening/>
    }
    <dialog.ConfirmDialog/>
    <ToastList data-screen={game.screen.name}/>
    <Tooltips/>
  </div>
}
