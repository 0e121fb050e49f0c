// The buttons along the top of a day, and the keys that do the same things.
import icons { Icon }
import widgets/dialog
import widgets/shortcuts { Command }
import ../game
import ../hand
import ../navigation
import ../playback
import ../sound
import ./fingers { Button }
import ./help { Help }

pub type Order = pause | hurry | back | forward | restart | mute | help

const commands: List<Command<Order>> = [
  Command { id: :pause, label: "Pause or resume", keys: "p" },
  Command { id: :hurry, label: "Fast forward", keys: "f" },
  Command { id: :back, label: "Go back", keys: "b" },
  Command { id: :forward, label: "Go forward", keys: "n" },
  Command { id: :restart, label: "Start the day over", keys: "r" },
  Command { id: :mute, label: "Mute", keys: "m" },
  Command { id: :help, label: "How to play", keys: "?" },
]

var listener = shortcuts.Listener()
var shows_help = false

pub fn press_key(event: KeyEvent) {
  hand.press_key(event)
  if not event.repeat and @listener.press(event, commands) is some(order) { obey(order) }
}

fn obey(order: Order) {
  match order {
    :pause => playback.pause_or_resume()
    :hurry => playback.change_speed()
    :back => playback.go_back()
    :forward => playback.go_forward()
    :restart => start_over()
    :mute => sound.mute_or_unmute()
    :help => {
      playback.stand_by()
      @shows_help = true
    }
  }
}

action start_over() {
  skip if running

  if await may_start_over() { navigation.play_again() }
}

fn may_start_over() -> Bool {
  if game.attempt.furthest() == 0 { return true }
  playback.stand_by()
  await dialog.confirm(
    "Start the day over?",
    detail: "Today's eruptions will be forgotten.",
    accept: "Start over",
  )
}

pub view Controls() {
  <div class="controls">
    <Tool label="How to play" on.press={obey(:help)}>
      <Icon name={icons.circle_question_mark}/>
    </Tool>
    <Tool label="Mute" aria-pressed={sound.is_muted} on.press={obey(:mute)}>
      <Icon name={if sound.is_muted { icons.volume_x } else { icons.volume_2 }}/>
    </Tool>
    <Tool label="Start the day over" on.press={obey(:restart)}>
      <Icon name={icons.rotate_ccw}/>
    </Tool>
    <Tool label="Fast forward" aria-pressed={playback.is_fast} on.press={obey(:hurry)}>
      <Icon name={icons.fast_forward}/>
    </Tool>
    <Tool label="Go back" is_enabled={playback.can_go_back} on.press={obey(:back)}>
      <Icon name={icons.step_back}/>
    </Tool>
    <Tool label="Go forward" is_enabled={playback.can_go_forward} on.press={obey(:forward)}>
      <Icon name={icons.step_forward}/>
    </Tool>
    <PauseButton/>
  </div>
  if @shows_help {
    <Help on.close={@shows_help = false}><shortcuts.Sheet commands={commands}/></Help>
  }
}

pub view BackButton() {
  <Tool label="Choose a day" data-tip-side="right" on.press={navigation.leave()}>
    <Icon name={icons.arrow_left}/>
  </Tool>
}

// A disabled button can't take the focus, so it has no tooltip.
view Tool(label: Str, is_enabled: Bool = true, on.press, children: view(), ...button) {
  <Button
    class="ghost icon"
    aria-label={label}
    is_enabled={is_enabled}
    on.press={on.press()}
    data-tip={if is_enabled { some(label) } else { none }}
    ...
  >
    children()
  </Button>
}

view PauseButton() {
  <Button class="pause" class.primary={not playback.is_running} on.press={obey(:pause)}>
    if playback.is_running {
      <Icon name={icons.pause}/>
      "Pause"
    } else {
      <Icon name={icons.play}/>
      if game.day.now() == 0 { "Open the park" } else { "Resume" }
    }
  </Button>
}
