import test_tabs { css }
import ../helpers { open_monday, wait_until }
import ../rules/helpers as rules
import ../rules/week { Weekday }

with test_tabs

test "the ledger opens with all of its water underground" {
  tab = open_monday()
  expect tab.texts(css(".ledger dd")) == ["8,100", "0", "3,800", "2,600", "1,700", "0", "0", "0"]
  expect tab.texts(css(".ledger .total")) == ["8,100", "8,100"]
  whole = tab.bounding_box(css(".bar .opening")).width
  shares = ["kettle", "heron_chamber", "wren_chamber"].map(name => {
    (tab.bounding_box(css(".bar .{name}")).width / whole * 81.0).round()
  })

  expect shares == [38.0, 26.0, 17.0]
}

test "after both have erupted, each line has its own figure and the sides agree" {
  tab = open_monday()
  tab.click("Open the park")
  wait_until(tab, "10:30 am")
  plan = Weekday.monday.plan()
  basin = rules.play(plan, [], minutes: 90).basin
  entered = List.filled_by(450, tick => plan.weather.supply_at(tick).inflow).sum(it => it)
  lines = [
    ("Underground at opening", 8100),
    ("From the spring", entered),
    ("In the Kettle", basin.kettle.barrels),
    ("In Heron's chamber", basin.chambers.heron.water.barrels),
    ("In Wren's chamber", basin.chambers.wren.water.barrels),
    ("Erupted by Heron", basin.ledger.erupted.heron),
    ("Erupted by Wren", basin.ledger.erupted.wren),
    ("Spilled to the creek", basin.ledger.spilled),
  ]

  expect tab.texts(css(".ledger dt")) == lines.map(line => copy line.0)
  expect tab.texts(css(".ledger dd")) == lines.map(line => line.1.with_commas())
  expect tab.texts(css(".ledger .total")) == List.filled(2, (8100 + entered).with_commas())
}
