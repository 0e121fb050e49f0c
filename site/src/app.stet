import widgets/dialog
import widgets/toasts { ToastList }
import widgets/tooltips { Tooltips }
import ./draw/lettering { Lettering, PaintedLettering }
import ./hand
import ./screens
import ./speakers { BrowserSpeakers, Speakers }
import ./views/controls
import ./views/evening { Evening }
import ./views/fingers
import ./views/play { Play }
import ./views/week { Week }

with Lettering = PaintedLettering {}
with Speakers = BrowserSpeakers {}

view Page() {
  <div
    class="dark"
    on.keydown={if screens.current == :play { controls.press_key(event) }}
    on.pointerdown={fingers.note_whether_alone(event)}
    // Wherever a press on a vent began, its end is heard here.
    on.keyup={hand.lift_key(event)}
    on.pointerup={hand.lift_pointer(event)}
    on.pointercancel={hand.cancel_pointer(event)}
  >
    match screens.current {
      :week => <Week/>
      :play => <Play/>
      :evening => <Evening/>
    }
    <dialog.ConfirmDialog/>
    <ToastList data-screen={screens.current.name}/>
    <Tooltips/>
  </div>
}
