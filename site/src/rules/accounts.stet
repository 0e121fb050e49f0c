// The water ledger, as the page shows it.
import ./basin { Basin, water_at_opening }

pub table Account | label: Str {
  opening         | "Underground at opening"
  spring          | "From the spring"
  kettle          | "In the Kettle"
  heron_chamber   | "In Heron's chamber"
  wren_chamber    | "In Wren's chamber"
  heron_vent      | "Erupted by Heron"
  wren_vent       | "Erupted by Wren"
  creek           | "Spilled to the creek"
}

pub const sources: List<Account> = [:opening, :spring]

pub const places: List<Account> = [
  :kettle, :heron_chamber, :wren_chamber, :heron_vent, :wren_vent, :creek,
]

pub fn Account.barrels(self, basin: Basin) -> Int {
  match self {
    :opening => water_at_opening
    :spring => basin.ledger.entered
    :kettle => basin.kettle.barrels
    :heron_chamber => basin.chambers.heron.water.barrels
    :wren_chamber => basin.chambers.wren.water.barrels
    :heron_vent => basin.ledger.erupted.heron
    :wren_vent => basin.ledger.erupted.wren
    :creek => basin.ledger.spilled
  }
}

pub fn total(accounts: [Account], basin: Basin) -> Int {
  accounts.sum(account => account.barrels(basin))
}

pub proof fn the_two_sides_balance(basin: Basin) {
  claim total(sources, basin) == total(places, basin)
}
