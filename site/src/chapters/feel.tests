import test_tabs { css, open_tab }
import ../driving { drag_point }
import ../reading { center, readings, tip }

with test_tabs

test "12 knots on the beam and 5 knots of motion feel like 13" {
  tab = open_tab("/")
  tab.type("Wind’s speed", "12")
  tab.type("Boat’s speed", "5")
  tab.type("Heading", "90")
  expect readings(tab) == ["12.0 kn", "13.0 kn", "67°", "Drives"]
  expect tip(tab, ".ink-plain") == (0, 216)
  expect tip(tab, ".ink-motion:not(.dashed)") == (90, 0)
  expect tip(tab, ".ink-felt") == (-90, 216) and tip(tab, ".dashed") == (-90, 216)
}

test "dragging the bow into the wind leaves no drive" {
  tab = open_tab("/")
  drag_point(tab, center(tab, ".handle.ink-motion"), (0, -90))
  expect readings(tab) == ["14.0 kn", "19.0 kn", "0°", "No drive"]
}

test "the wind's arrow stops at its limits, and a drag on open water does nothing" {
  tab = open_tab("/")
  drag_point(tab, (0, 252), (340, 20))
  expect tab.value("Wind from") == "-45" and tab.value("Wind’s speed") == "15"
  before = readings(tab)
  drag_point(tab, (-300, 0), (0, 100))
  expect readings(tab) == before
}

test "a boat that keeps pace with the wind feels a calm" {
  tab = open_tab("/")
  tab.type("Wind’s speed", "6.5")
  tab.type("Heading", "180")
  expect readings(tab) == ["6.5 kn", "0.0 kn", "Calm", "No drive"]
}

test "a second finger doesn't steal the drag" {
  tab = open_tab("/")
  tab.finger_down(css(".stage"), 0.0, 252.0)
  tab.finger_down(css(".stage"), 106.0, -49.0, finger: 2)
  tab.finger_move(css(".stage"), -100.0, 0.0, finger: 2)
  tab.finger_up(finger: 2)
  tab.finger_move(css(".stage"), 0.0, 180.0)
  expect tab.value("Wind’s speed") == "10" and tab.value("Heading") == "65"
}
