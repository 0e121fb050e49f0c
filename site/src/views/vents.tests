import test_tabs { BrowserTab, css, role, wait }
import ../helpers { held_vents, open_monday, scene_color, wait_until }
import ../rules/geyser { Geyser }
import ../rules/helpers as rules
import ../rules/week { Weekday }

with test_tabs

test "the gauges open at each chamber's own heat and weight of water" {
  tab = open_monday()

  // 2,600 of 3,000 barrels and 1,700 of 2,000, where a full chamber weighs 150 kPa.
  expect tab.texts(css(".gauge b")) == ["106 °C", "130 kPa", "103 °C", "127 kPa"]
  expect tab.texts(css(".state")) == ["Warming", "Warming"]

  // Heron's heat, for one, is 16 of the 22 degrees from 90 to its notch, which is at 60%.
  track = tab.bounding_boxes(css(".track"))[0].width
  percents = tab.bounding_boxes(css(".track div")).map(bar => (bar.width / track * 100.0).round())
  expect percents == [43.0, 17.0, 43.0, 20.0]
}

test "a held geyser hurries its neighbor, and blows when it's released" {
  tab = open_monday()
  tab.click("Hold Wren")
  tab.click("Open the park")
  wait_until(tab, "10:00 am")

  // Left alone, Wren would have gone at 9:38, and Heron not until 10:05.
  expect tab.texts(css(".state")) == ["Erupting, 26 m", "Ready for 30 m"]
  tab.click("Release Wren")
  wait_until(tab, "10:02 am")
  meters = rules.play(Weekday.monday.plan(), [(Geyser.wren, 0, 60)]).film[62 * 5 - 1].wren
  expect meters > 20 and tab.texts(css(".wren .state")) == ["Erupting, {meters} m"]
}

test "a panel tells of its geyser warming, boiling, ready and about to blow" {
  state = css(".wren .state")
  tab = open_monday()
  tab.click("Open the park")
  wait_until(tab, "9:14 am")
  expect tab.texts(state) == ["Warming"]
  wait_until(tab, "9:15 am")
  expect tab.texts(state) == ["Boiling"]
  tab.click("Start the day over")
  tab.click("Start over")
  tab.click("Hold Wren")
  tab.click("Open the park")
  wait_until(tab, "9:50 am")
  tab.click("Pause")
  expect tab.texts(state) == ["Ready for 27 m"]
  tab.click("Release Wren")
  expect tab.texts(state) == ["About to blow"]
}

test "there's only one hand, and it's drawn on the vent that it holds" {
  tab = open_monday()
  tab.click("Hold Wren")
  tab.click("Hold Heron")
  wait(1s)
  expect held_vents(tab) == ["Heron"]
  (left, right) = (scene_color(tab, -205.0, -56.0), scene_color(tab, 205.0, -56.0))
  expect left.b > left.r + 50 and right.b < right.r
}

test "a long press on the picture lasts until it's lifted, even over the other geyser" {
  tab = open_monday()
  tab.point_at(css("#scene"), 700.0, 200.0)
  tab.pointer_down()
  wait(1s)
  tab.point_at(css("#scene"), 100.0, 200.0)
  expect held_vents(tab) == ["Wren"]
  tab.pointer_up()
  expect held_vents(tab).is_empty()
}

// A test's pointer can't leave the window, where keeping it is all that lets the page hear it lift.
test "what's pressed keeps the pointer, and lets go of the vent wherever that's lifted" {
  tab = open_monday()
  pressed = each("#scene", ".vent.heron button")
  tab.point_at(css(pressed), 20.0, 20.0)
  tab.pointer_down()
  wait(1s)
  tab.point_at(css(".clock"), 5.0, 5.0)
  expect held_vents(tab) == ["Heron"] and tab.count(css("{pressed}:hover")) == 1
  tab.pointer_up()
  expect held_vents(tab).is_empty()
}

test "a key holds while it's down, however it repeats, and a tap of it latches" {
  tab = open_monday()
  tab.key_down("a")
  wait(1s)
  tab.key_repeat("a")
  expect held_vents(tab) == ["Heron"]
  tab.key_up("a")
  expect held_vents(tab).is_empty()
  tab.press("right")
  expect held_vents(tab) == ["Wren"]
  tab.press_in("Release Wren", "enter")
  expect held_vents(tab).is_empty()
}

test "a browser's shortcut or a right click holds nothing, but a capital does" {
  tab = open_monday()
  for keys in ["ctrl+a", "alt+d"] {
    tab.press(keys)
    expect held_vents(tab).is_empty()
  }

  for target in ["Hold Wren", css("#scene")] {
    tab.right_click(target)
    expect held_vents(tab).is_empty()
  }

  tab.press("shift+a")
  expect held_vents(tab) == ["Heron"]
}

test "a press that's interrupted doesn't leave the vent shut" {
  tab = open_monday()
  tab.key_down("d")
  expect held_vents(tab) == ["Wren"]
  tab.hide()
  tab.show()
  expect held_vents(tab).is_empty()
  tab.finger_down(css("#scene"), 100.0, 200.0)
  expect held_vents(tab) == ["Heron"]
  tab.cancel_touch()
  expect held_vents(tab).is_empty()
}

test "lifting A doesn't let go of a vent that the left arrow has taken over" {
  tab = open_monday()
  tab.key_down("a")
  wait(1s)
  tab.key_down("left")
  wait(1s)
  tab.key_up("a")
  expect held_vents(tab) == ["Heron"]
}

test "a touch that's canceled doesn't let go of a vent that a key is holding" {
  tab = open_monday()
  tab.finger_down(css("#scene"), 700.0, 200.0)
  tab.key_down("a")
  tab.cancel_touch()
  expect held_vents(tab) == ["Heron"]
}

// The ways to press on a vent. A palm is a touch that's canceled and never lifted.
type Way = letter | arrow | mouse | finger | palm

table key_of(way: Way, geyser: Geyser) -> Str {
  :letter | :heron => "a"
  :letter | :wren  => "d"
  _       | :heron => "left"
  _       | :wren  => "right"
}

fn begin_press(tab: BrowserTab, way: Way, geyser: Geyser) {
  match way {
    :letter | :arrow => tab.key_down(key_of(way, geyser))
    :mouse => {
      tab.hover(css(".vent.{geyser.name} button"))
      tab.pointer_down()
    }
    :finger | :palm =>
      tab.finger_down(css("#scene"), if geyser == :heron { 100.0 } else { 700.0 }, 200.0)
  }
}

fn end_press(tab: BrowserTab, way: Way, geyser: Geyser) {
  match way {
    :letter | :arrow => tab.key_up(key_of(way, geyser))
    :mouse => tab.pointer_up()
    :finger => tab.finger_up()
    :palm => tab.cancel_touch()
  }
}

// A test's browser cancels every touch at once, so a finger isn't paired with a palm.
fn ways_beside(way: Way) -> List<Way> {
  is_touch = way is :finger | :palm
  Way.all.filter(other => other != way and not (is_touch and other is :finger | :palm))
}

test "of any two long presses, the later holds its vent until its own end" {
  set_time_limit(120s)
  earlier = each(Way.all)
  tab = open_monday()
  for later in ways_beside(earlier) {
    for geyser in Geyser.all {
      begin_press(tab, earlier, :heron)
      begin_press(tab, later, geyser)
      wait(500ms)
      end_press(tab, earlier, :heron)
      expect held_vents(tab) == [geyser.title]
      end_press(tab, later, geyser)
      expect held_vents(tab).is_empty()
    }
  }
}

test "the Release button lets go of a vent that a key is holding" {
  tab = open_monday()
  tab.key_down("d")
  wait(1s)
  tab.click("Release Wren")
  tab.key_up("d")
  expect held_vents(tab).is_empty()
}

test "the keyboard can find out what an eruption needs" {
  tab = open_monday()
  tab.press_in("Hold Heron", "shift+tab")
  wait(1s)
  expect tab.texts(role(:tooltip)) == ["An eruption needs 300 kPa"]
}

test "a mouse that has rested on the pressure can go straight down and press the button" {
  tab = open_monday()
  tab.hover(css(".heron .gauge", showing: "Pressure"))
  wait(1s)
  tab.point_at("Hold Heron", 80.0, 10.0)
  tab.pointer_down()
  expect held_vents(tab) == ["Heron"]
}
