// What the basin sounds like. It listens to the game, and changes nothing in it.
import browser
import random
import storage
import ./game

// The volumes of two kinds of noise that never stop: a plume's hiss and a held vent's rumble.
data Speakers { context: AudioContext, hiss: GainNode, rumble: GainNode }

live muted = storage.slot("muted", false)
pub live is_muted = @muted.value

// A browser allows sound only after a click or a key press, so this waits for the park to open.
var speakers: Speakers? = none

live is_audible = game.is_running and not @is_muted
live meters = game.day.basin.chambers.heron.plume + game.day.basin.chambers.wren.plume
live hiss = if @is_audible { 0.004 * F64(@meters) } else { 0.0 }
live rumble = if @is_audible { 0.018 * F64(game.promised_height else 0) } else { 0.0 }
live arrivals = game.plan.tours.count(tour => tour.arrives <= game.day.now())

pub fn mute_or_unmute() { @muted.set(not @is_muted) }

task follow_the_basin {
  restart on @is_audible, @hiss, @rumble

  if @is_audible and @speakers is none and window.supports("AudioContext") { @speakers = connect() }
  playing = @speakers else return
  playing.hiss.gain.set_target_at_time(@hiss, playing.context.current_time, 0.08)
  playing.rumble.gain.set_target_at_time(@rumble, playing.context.current_time, 0.08)
}

task sound_the_horn {
  restart on @arrivals

  if @arrivals > 0 { play([392.0, 392.0], 0.16, 0.13) }
}

task ring_for_a_wish {
  restart on game.granted

  if game.granted > 0 { play([523.25, 659.25, 783.99, 1046.5], 0.11, 1.2) }
}

fn connect() -> Speakers {
  context = AudioContext()
  buffer = AudioBuffer(length: 88_200, sample_rate: 44_100)
  var dice = random.new(1)
  buffer.copy_to_channel(List.filled_by(88_200, _ => F32(dice.float() * 2.0 - 1.0)), 0)
  noise = AudioBufferSourceNode(context, buffer: buffer, loop_value: true)
  noise.start()
  Speakers { context, hiss: muffle(context, noise, 1800.0), rumble: muffle(context, noise, 110.0) }
}

fn muffle(context: AudioContext, noise: AudioNode, frequency: F64) -> GainNode {
  filter = BiquadFilterNode(context, frequency: frequency, type: :lowpass)
  volume = GainNode(context, gain: 0)
  noise.connect(filter)
  filter.connect(volume)
  volume.connect(context.destination)
  volume
}

// The notes start `gap` seconds apart, and each dies away over `length` seconds.
fn play(frequencies: [F64], gap: F64, length: F64) {
  if not @is_audible { return }
  context = @speakers?.context else return
  for i, frequency in frequencies {
    start = context.current_time + F64(i) * gap
    tone = OscillatorNode(context, frequency: frequency, type: :triangle)
    volume = GainNode(context)
    volume.gain.set_value_at_time(0.16, start)
    volume.gain.exponential_ramp_to_value_at_time(0.002, start + length)
    tone.connect(volume)
    volume.connect(context.destination)
    tone.start(start)
    tone.stop(start + length)
  }
}
