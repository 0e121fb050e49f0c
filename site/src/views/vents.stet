// A panel for each vent: its gauges, and the button that holds it.
import icons { Icon }
import widgets/shortcuts { KeyCaps }
import ../game
import ../hand
import ../rules/chamber { Chamber }
import ../rules/geyser { Geyser }
import ../rules/water { degree }

pub view Vent(geyser: Geyser) {
  live chamber = game.day.basin.chambers.of(geyser)
  live is_held = hand.held == geyser

  <section class="vent {geyser.name}" aria-label={geyser.title}>
    <header>
      <h2>{geyser.title}</h2>
      <span class="state">{state_of(@chamber, @is_held)}</span>
    </header>
    <Gauge
      name="Heat"
      reading={@chamber.water.temperature / degree}
      unit="°C"
      low={90}
      needed={geyser.boiling_point / degree}
    />
    <Gauge
      name="Pressure"
      reading={@chamber.pressure()}
      unit="kPa"
      low={60}
      needed={geyser.bursting_pressure}
    />
    <HoldButton geyser={geyser} is_held={@is_held}/>
  </section>
}

fn state_of(chamber: Chamber, is_held: Bool) -> Text {
  if chamber.is_erupting() { return "Erupting, {chamber.plume} m" }
  if is_held and game.promised_height is some(meters) { return "Ready for {meters} m" }
  if chamber.is_ready() { return "About to blow" }
  if chamber.is_boiling() { "Boiling" } else { "Warming" }
}

// The notch, which marks what an eruption needs, is always 60% of the way along.
view Gauge(name: Str, reading: Int, unit: Str, low: Int, needed: Int) {
  <div
    class="gauge"
    class.enough={reading >= needed}
    role="group"
    aria-label={name}
    tabindex="0"
    data-tip="An eruption needs {needed} {unit}"
    data-tip-side="top"
  >
    <span>{name}</span>
    <b>"{reading} {unit}"</b>
    <div class="track">
      <div style.width="{((reading - low) * 60 / (needed - low)).clamp(0, 100)}%"></div>
    </div>
  </div>
}

view HoldButton(geyser: Geyser, is_held: Bool) {
  <button
    class.held={is_held}
    aria-label="{if is_held { "Release" } else { "Hold" }} {geyser.title}"
    on.pointerdown={hand.press_pointer(geyser, event)}
    on.contextmenu={event.prevent_default()}
    // A click with no count came from a key or a screen reader, and so had no press before it.
    on.click={if event.click_count == 0 { hand.toggle(geyser) }}
  >
    <Icon name={if is_held { icons.hand_grab } else { icons.hand }}/>
    if is_held { "Release" } else { "Hold" }
    <span class="wide-only">
      <KeyCaps keys={if geyser == :heron { "a" } else { "d" }}/>
    </span>
  </button>
}
