// The chamber under one vent. It heats, boils, builds pressure and erupts.
import ./geyser { Geyser }
import ./water { Barrels, Water, degree }

const rock_temperature = 150 * degree

// The weight of a full chamber's water, in kilopascals.
const full_weight = 150

// Steam is kept in hundredths of a kilopascal. An eruption dies when less than this is left.
const last_steam = 2500

// A plume climbs by at most this many meters in a tick.
const climb = 7

// The scene has room for a plume of this many meters, and its label.
pub const highest_plume = 53

pub type Meters = Int where it >= 0

pub type Chamber {
  pub readonly geyser: Geyser,
  pub water: Water,
  pub readonly steam: Int = 0,
  pub readonly plume: Meters = 0,
}
  claim @plume <= highest_plume

pub fn Chamber.new(geyser: Geyser, water: Water) -> Chamber { Chamber { geyser, water } }

// The weight of the water and the push of the steam, in kilopascals.
pub fn Chamber.pressure(self) -> Int {
  @water.barrels * full_weight / @geyser.capacity + @steam / 100
}

pub fn Chamber.is_boiling(self) -> Bool { @water.temperature >= @geyser.boiling_point }

// A chamber that's ready erupts as soon as its vent is open.
pub fn Chamber.is_ready(self) -> Bool {
  @is_boiling() and @pressure() >= @geyser.bursting_pressure and @water.barrels > 0
}

pub fn Chamber.is_erupting(self) -> Bool { @plume > 0 }

// Starts, continues or ends an eruption, and returns the barrels that left by the vent.
pub fn Chamber.vent(edit self, is_held: Bool) -> Barrels {
  claim @water.barrels + result == old @water.barrels
  claim (result > 0) == @is_erupting()
  claim @water.temperature <= old @water.temperature
  claim if is_held { not @is_erupting() }
  claim if not old @is_erupting() { @is_erupting() == (not is_held and old @is_ready()) }

  has_force = if @is_erupting() { @steam >= last_steam and @water.barrels > 0 } else { @is_ready() }
  if is_held or not has_force {
    @plume = 0
    return 0
  }

  pressure = @pressure()
  thrown = @water.draw(max(1, pressure * @geyser.throat / 100))
  @plume = min(@plume + climb, pressure * @geyser.reach / 1000).clamp(1, highest_plume)
  @steam -= @steam / 80 + 50

  // Water that flashes to steam takes its heat with it.
  @water.temperature -= thrown.barrels * 8 * degree / @geyser.capacity
  thrown.barrels
}

// The rock heats the water, and the steam follows the heat. `fire` is a percentage of the usual.
pub fn Chamber.heat(edit self, fire: Int, is_held: Bool) {
  @water.warm(rock_temperature, @geyser.warming * fire)
  if @is_erupting() { return }

  // Past the point where it would have blown, a held vent traps half as much steam again.
  boiled = max(0, @water.temperature - @geyser.boiling_point) * 22 / 10
  is_straining = is_held and @pressure() >= @geyser.bursting_pressure
  settled = if is_straining { boiled * 3 / 2 } else { boiled }
  @steam += (settled - @steam) / 40
}

// The barrels that a tick's steam drives out sideways while the vent is held.
pub fn Chamber.side_push(self) -> Int {
  if @is_boiling() { 1 + max(0, @steam) / 9000 } else { 0 }
}
