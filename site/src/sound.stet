// What the basin sounds like. It listens to the game, and changes nothing in it.
import storage
import ./game
import ./playback
import ./speakers { Speakers, Tune }

live muted = storage.slot("muted", false)
pub live is_muted = @muted.value

live is_audible = playback.is_running and not @is_muted
live meters = game.day.basin.chambers.heron.plume + game.day.basin.chambers.wren.plume
live hiss = if @is_audible { 0.004 * F64(@meters) } else { 0.0 }
live rumble = if @is_audible { 0.018 * F64(game.promised_height else 0) } else { 0.0 }
live arrivals = game.plan.tours.count(tour => tour.arrives <= game.day.now())

pub fn mute_or_unmute() { @muted.set(not @is_muted) }

task follow_the_basin {
  restart on @is_audible, @hiss, @rumble

  if @is_audible { Speakers.turn_on() }
  Speakers.set_noise(@hiss, @rumble)
}

task sound_the_horn {
  restart on @arrivals

  if @arrivals > 0 { play(:horn) }
}

task ring_for_a_wish {
  restart on game.granted

  if game.granted > 0 { play(:chime) }
}

fn play(tune: Tune) {
  if @is_audible { Speakers.play(tune) }
}
