// A test can't listen, so every sound goes through a port, where it can hear what's asked for.
import browser
import random

pub type Tune = horn | chime

pub port Speakers {
  // A browser allows sound only after a click or a key press. Nothing is heard until this call.
  turn_on()

  // The volumes of two kinds of noise that never stop: a plume's hiss and a held vent's rumble.
  set_noise(hiss: F64, rumble: F64)

  play(tune: Tune)
}

data Wiring { context: AudioContext, hiss: GainNode, rumble: GainNode }

var wiring: Wiring? = none

pub data BrowserSpeakers {}

pub BrowserSpeakers is Speakers {
  fn turn_on(self) {
    if speakers.wiring is none and window.supports("AudioContext") { speakers.wiring = connect() }
  }

  fn set_noise(self, hiss: F64, rumble: F64) {
    playing = speakers.wiring else return
    playing.hiss.gain.set_target_at_time(hiss, playing.context.current_time, 0.08)
    playing.rumble.gain.set_target_at_time(rumble, playing.context.current_time, 0.08)
  }

  fn play(self, tune: Tune) {
    context = speakers.wiring?.context else return
    match tune {
      :horn => play_notes(context, [392.0, 392.0], 0.16, 0.13)
      :chime => play_notes(context, [523.25, 659.25, 783.99, 1046.5], 0.11, 1.2)
    }
  }
}

fn connect() -> Wiring {
  context = AudioContext()
  buffer = AudioBuffer(length: 88_200, sample_rate: 44_100)
  var dice = random.new(1)
  buffer.copy_to_channel(List.filled_by(88_200, _ => F32(dice.float() * 2.0 - 1.0)), 0)
  noise = AudioBufferSourceNode(context, buffer: buffer, loop_value: true)
  noise.start()
  Wiring { context, hiss: muffle(context, noise, 1800.0), rumble: muffle(context, noise, 110.0) }
}

fn muffle(context: AudioContext, noise: AudioNode, frequency: F64) -> GainNode {
  filter = BiquadFilterNode(context, frequency: frequency, type: :lowpass)
  volume = GainNode(context, gain: 0)
  noise.connect(filter)
  filter.connect(volume)
  volume.connect(context.destination)
  volume
}

// The notes start `gap` seconds apart, and each dies away over `length` seconds.
fn play_notes(context: AudioContext, frequencies: [F64], gap: F64, length: F64) {
  for i, frequency in frequencies {
    start = context.current_time + F64(i) * gap
    tone = OscillatorNode(context, frequency: frequency, type: :triangle)
    volume = GainNode(context)
    volume.gain.set_value_at_time(0.16, start)
    volume.gain.exponential_ramp_to_value_at_time(0.002, start + length)
    tone.connect(volume)
    volume.connect(context.destination)
    tone.start(start)
    tone.stop(start + length)
  }
}
