// The plumbing. A spring fills the Kettle, a passage rises from it to each geyser's chamber, and a
// crack joins the two chambers. Nothing here knows that there are tours.
import ./chamber { Chamber }
import ./geyser { Geyser, Pair }
import ./water { Barrels, Water, degree }
import ./weather { Supply }

pub const kettle_capacity = 4000

const spring_temperature = 80 * degree
const kettle_rock_temperature = 125 * degree

// The steam that drives water through the crack condenses in it, and heats it by this much.
const crack_heating = 12 * degree

const kettle_at_opening = 3800
const heron_at_opening = 2600
const wren_at_opening = 1700

pub const water_at_opening = kettle_at_opening + heron_at_opening + wren_at_opening

// Every barrel that has moved since the park opened. `risen` went from the Kettle up to a chamber,
// less any that sank back, and `pushed` went from a chamber through the crack to its neighbor.
pub data Ledger {
  entered: Barrels = 0,
  spilled: Barrels = 0,
  risen: Pair<Int> = Pair { heron: 0, wren: 0 },
  pushed: Pair<Int> = Pair { heron: 0, wren: 0 },
  erupted: Pair<Int> = Pair { heron: 0, wren: 0 },
}

pub type Basin {
  pub readonly kettle: Water,
  pub readonly chambers: Pair<Chamber>,
  pub readonly ledger: Ledger = Ledger {},
}
  claim @chambers.heron.geyser == :heron and @chambers.wren.geyser == :wren
  // Each of the three holds just what it opened with, plus what came in, less what went out.
  claim @kettle.barrels
    == kettle_at_opening
      + @ledger.entered
      - @ledger.spilled
      - @ledger.risen.heron
      - @ledger.risen.wren
  claim @chambers.heron.water.barrels
    == heron_at_opening
      + @ledger.risen.heron
      + @ledger.pushed.wren
      - @ledger.pushed.heron
      - @ledger.erupted.heron
  claim @chambers.wren.water.barrels
    == wren_at_opening
      + @ledger.risen.wren
      + @ledger.pushed.heron
      - @ledger.pushed.wren
      - @ledger.erupted.wren
  // The books are never balanced by water that came back down a vent or through the crack.
  claim every geyser: Geyser {
    @ledger.erupted.of(geyser) >= 0 and @ledger.pushed.of(geyser) >= 0
  }

pub fn Basin.new() -> Basin {
  Basin {
    kettle: Water { barrels: kettle_at_opening, temperature: 100 * degree },
    chambers: Pair {
      heron: Chamber(:heron, Water { barrels: heron_at_opening, temperature: 106 * degree }),
      wren: Chamber(:wren, Water { barrels: wren_at_opening, temperature: 103 * degree }),
    },
  }
}

pub fn Basin.underground(self) -> Int {
  // No barrel is ever made or lost.
  claim water_at_opening + @ledger.entered
    == result + @ledger.erupted.heron + @ledger.erupted.wren + @ledger.spilled

  @kettle.barrels + @chambers.heron.water.barrels + @chambers.wren.water.barrels
}

// One tick. The spirit's whole power is `held`.
pub fn Basin.step(edit self, supply: Supply, held: Geyser?) {
  claim @ledger.entered == old @ledger.entered + supply.inflow

  // The creek gets just what the Kettle has no room for.
  claim @ledger.spilled - old @ledger.spilled
    == max(0, old @kettle.barrels + supply.inflow - kettle_capacity)

  // A quiet geyser erupts exactly when its vent is open and its chamber has the heat and pressure.
  claim every geyser: Geyser {
    before = (old self).chambers.of(geyser)
    is_hot = before.water.temperature >= geyser.boiling_point
    is_charged = before.pressure() >= geyser.bursting_pressure and before.water.barrels > 0
    if not before.is_erupting() {
      @chambers.of(geyser).is_erupting() == (held != geyser and is_hot and is_charged)
    }
  }

  // There's a plume exactly when water leaves by the vent, and none leaves by one that's held.
  claim every geyser: Geyser {
    thrown = @ledger.erupted.of(geyser) - (old self).ledger.erupted.of(geyser)
    if @chambers.of(geyser).is_erupting() { thrown > 0 and held != geyser } else { thrown == 0 }
  }

  // A held chamber that's boiling feeds its neighbor, and an open one never does.
  claim every geyser: Geyser {
    chamber = @chambers.of(geyser)
    fed = @ledger.pushed.of(geyser) - (old self).ledger.pushed.of(geyser)
    if held != geyser or chamber.water.temperature < geyser.boiling_point {
      fed == 0
    } else {
      fed > 0 or chamber.water.barrels == 0
    }
  }

  @erupt(held)
  @take_in(supply)
  @settle(:heron)
  @settle(:wren)
  @chambers.heron.heat(supply.fire, held == :heron)
  @chambers.wren.heat(supply.fire, held == :wren)
  if held is some(geyser) { @feed_neighbor(geyser) }
}

// The basin one tick later, for claims, which can't call what edits.
pub fn Basin.after(self, supply: Supply, held: Geyser?) -> Basin {
  var next = copy self
  next.step(supply, held)
  next
}

// An eruption draws cold water in behind it, which chills the Kettle and the other chamber.
fn Basin.erupt(edit self, held: Geyser?) {
  claim every geyser: Geyser {
    if @chambers.of(geyser).is_erupting() {
      @kettle.temperature < old @kettle.temperature
        and @chambers.of(geyser.neighbor()).water.temperature
          < (old self).chambers.of(geyser.neighbor()).water.temperature
    }
  }

  heron = @chambers.heron.vent(held == :heron)
  wren = @chambers.wren.vent(held == :wren)
  @ledger.erupted.heron += heron
  @ledger.erupted.wren += wren
  @kettle.temperature -= 2 * (heron + wren)
  @chambers.heron.water.temperature -= wren
  @chambers.wren.water.temperature -= heron
}

// What the Kettle can't hold spills into the creek.
fn Basin.take_in(edit self, supply: Supply) {
  @kettle.mix_in(Water { barrels: supply.inflow, temperature: spring_temperature })
  @ledger.entered += supply.inflow
  @ledger.spilled += @kettle.draw(@kettle.barrels - kettle_capacity).barrels
  @kettle.warm(kettle_rock_temperature, 33 * supply.fire)
}

// Water moves along a passage toward whichever end is less full.
fn Basin.settle(edit self, geyser: Geyser) {
  edit water = @chambers.of(geyser).water
  gap = @kettle.barrels * geyser.capacity / kettle_capacity - water.barrels
  rising = @kettle.draw(gap / 25)
  sinking = water.draw(-gap / 25)
  water.mix_in(rising)
  @kettle.mix_in(sinking)
  @ledger.risen.of(geyser) += rising.barrels - sinking.barrels
}

fn Basin.feed_neighbor(edit self, held: Geyser) {
  edit chamber = @chambers.of(held)
  pushed = chamber.water.draw(chamber.side_push())
  heated = Water { ..pushed, temperature: pushed.temperature + crack_heating }
  @chambers.of(held.neighbor()).water.mix_in(heated)
  @ledger.pushed.of(held) += pushed.barrels
}
