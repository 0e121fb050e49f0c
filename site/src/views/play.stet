// The screen on which a day is played.
import icons { Icon }
import ../game
import ./ledger { Ledger }
import ./radio { Radio }
import ./scene { Scene }
import ./timeline { Timeline }
import ./tours { Tours }
import ./vents { Vent }

pub view Play() {
  <div class="play">
    <header>
      <h1>"Monday" <small>{game.plan.theme}</small></h1>
      <span class="clock" role="timer">{game.clock}</span>
      <PauseButton/>
    </header>
    <main>
      <div class="stage">
        <Radio/>
        <div class="picture"><Scene/></div>
        <div class="vents"><Vent geyser={:heron}/><Vent geyser={:wren}/></div>
      </div>
      <Timeline/>
      <aside><Tours/><Ledger basin={game.day.basin}/></aside>
    </main>
  </div>
}

view PauseButton() {
  <button class="pause" class.primary={not game.is_running} on.click={game.pause_or_resume()}>
    if game.is_running {
      <Icon name={icons.pause}/>
      "Pause"
    } else {
      <Icon name={icons.play}/>
      if game.day.now() == 0 { "Open the park" } else { "Resume" }
    }
  </button>
}
