// The screen on which a day is played.
import ../game
import ../playback
import ./controls { BackButton, Controls }
import ./ledger { Ledger }
import ./radio { Radio }
import ./scene { Scene }
import ./timeline { Timeline }
import ./tours { Tours, ToursAtHand }
import ./vents { Vent }

pub view Play() {
  <div class="play">
    <header>
      <BackButton/>
      <h1 tabindex="-1" autofocus>{game.plan.title}<small>{game.plan.theme}</small></h1>
      <span class="clock" role="timer">{game.clock}</span>
      <Controls/>
    </header>
    <main>
      <div class="stage">
        <Radio/>
        <div class="picture"><Scene/></div>
        <ToursAtHand/>
        <div class="vents"><Vent geyser={:heron}/><Vent geyser={:wren}/></div>
      </div>
      <Timeline follows_drags={true} on.move={playback.obey(value)}/>
      <aside><Tours/><Ledger basin={game.day.basin}/></aside>
    </main>
  </div>
}
