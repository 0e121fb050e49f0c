import test_tabs { css }
import ../helpers { open_monday }

with test_tabs

test "How to play says of the geysers only what's proved or tested of them" {
  tab = open_monday()
  tab.click("How to play")
  expect tab.texts(css(".help ul:first-of-type li")) == [
    // Basin.step claims this.
    "An open one erupts once its heat and its pressure have both reached their notches.",
    // advice.tests tries this lesson and the next.
    "A held one waits. Holding builds height up to a point, after which it can fall, so watch the height that's shown.",
    "Once a held one boils, its steam pushes hot water through the crack, which can hurry the other.",
    // Basin.erupt claims the heat, and Basin.step that a held vent has no plume.
    "An eruption spends water that the Kettle has to replace, and takes heat from the Kettle and the other chamber. Holding one cuts it short.",
  ]
  expect tab.has_text(css(".help"), "guess at the next 90 minutes, or up to closing, if your hand")
}

test "How to play explains going back and coming back, and lists their keys" {
  tab = open_monday()
  tab.click("How to play")
  for words in [
    "move the clock 15 minutes, or you can press or drag on the chart. The day pauses",
    "until you resume, which forgets it",
    "Going back costs no star",
    "keeps one unfinished day",
    "each weekday's best evening there, and your best try at the last day of open season",
  ] {
    expect tab.has_text(css(".help"), words)
  }

  expect tab.texts(css(".shortcuts dt"))[2..4] == ["Go back", "Go forward"]
  expect tab.texts(css(".shortcuts dd"))[2..4] == ["B", "N"]
}
