import test_tabs { css }
import ../drawing/leg_labels
import ../driving {
  open_chapter, open_course, open_hard_race, open_leg_tables, races_hard, run_race, set_race,
}
import ../reading { angles_in, places_along, readings }
import ../rules/course { Course }
import ../rules/survey { Survey }
import ../rules/vector { Vector }

// Worked out from the share of the leg that goes upwind, which isn't how the page does it.
fn drawn_angle(step: Vector) -> Int {
  (-step.y / step.length()).acos().to_degrees().round().to_int_clamped()
}

test "on any course, each row and label gives the leg's heading, if it has one, and its track" (
  drawn: Course,
) {
  legs = drawn.legs(Survey())
  rows = rows_of(legs)
  expect rows.size == legs.size
  for i, leg in legs {
    track = drawn_angle(leg.to - leg.from)
    expect rows[i].track == "{track}°"
    if leg.seconds is some(seconds) {
      expect rows[i].heading == figures.direction(leg.heading)
      expect leg_labels.lines_of(leg).0 == "heading {leg.heading.abs()}°"
      expect leg_labels.lines_of(leg).1 == "track {track}° · {seconds} s"
    } else {
      expect rows[i].heading == "too close"
      expect leg_labels.lines_of(leg).0 == "too close"
        and leg_labels.lines_of(leg).1 == "track {track}°"
    }
  }
}

test "both tables of legs add up to their finish times" with test_tabs {
  tab = open_course([(165, 100), (-165, 300)])
  run_race(tab)
  expect open_leg_tables(tab) == [
    "1 48° right 59° 0 s 88 s 88 s",
    "2 48° left 59° 10 s 175 s 273 s",
    "3 48° right 59° 10 s 88 s 371 s",
    "1 48° left 59° 0 s 88 s 88 s",
    "2 48° right 59° 10 s 175 s 273 s",
    "3 48° left 59° 10 s 88 s 371 s",
  ]
  expect readings(tab) == ["351 s", "20 s", "371 s", "371 s"]
}

test "legs across the wind and down it show their tracks too" with test_tabs {
  tab = open_chapter("The race")
  set_race(tab, (0, 400), 0, [(-300, 150), (100, 150), (100, 0)])
  tab.click("Your legs, one by one")
  angles: List<List<Int>> = [[54, 63], [85, 90], [180, 180], [14]]
  expect tab.texts(css("tbody tr")).map(row => angles_in(row)) == angles
  expect tab.texts(css(".leg-label")).map(label => angles_in(label)) == angles
}

test "her table has two rows when she races hard, and three when she doesn't" with test_tabs {
  tab = open_hard_race((100, 300), 0, [])
  run_race(tab)
  tab.click(css("summary", text: "Iracema’s legs"))
  expect tab.texts(css("tbody tr"))
    == ["1 48° right 59° 0 s 158 s 158 s", "2 48° left 59° 10 s 105 s 273 s"]
  expect places_along(tab, ".ink-felt .trail")[..3] == [(0, 0), (298, 180), (100, 300)]

  tab.click(races_hard)
  run_race(tab)
  tab.click(css("summary", text: "Iracema’s legs"))
  expect tab.texts(css("tbody tr")) == [
    "1 48° right 59° 0 s 79 s 79 s",
    "2 48° left 59° 10 s 105 s 194 s",
    "3 48° right 59° 10 s 79 s 283 s",
  ]
}

test "on a phone, every column of both tables shows without scrolling" with test_tabs {
  tab = open_course([(340, 20), (-340, 190), (340, 440)])
  tab.resize(390, 800)
  run_race(tab)
  expect open_leg_tables(tab).size == 4 + 3 and tab.count(css("table")) == 2
  for cell in tab.bounding_boxes(css("th, td")) { expect cell.x + cell.width <= 390.0 }
}
