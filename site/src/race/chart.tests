import test_tabs { css }
import ../driving { click_place, open_chapter, open_course, open_on_screen, set_current }
import ../reading { are_readable, numbers, places_along, readings }

with test_tabs

test "the straight line is too close, and one click makes a course that can be sailed" {
  tab = open_chapter("The race")
  expect tab.texts(css(".leg-label")) == ["too close track 0°"] and readings(tab)[2] == "–"
  click_place(tab, (330, 200))
  expect tab.texts(css(".leg-label"))
    == ["heading 48° track 59° · 175 s", "heading 48° track 59° · 175 s"]
  expect readings(tab)[..3] == ["350 s", "10 s", "360 s"]
  expect places_along(tab, ".leg + .leg") == [(330, 200), (0, 400)]
}

test "a leg that's drawn at 50° is too close, and shows its track and no heading" {
  tab = open_course([(238, 200)])
  expect tab.texts(css(".leg-label"))[0] == "too close track 50°"
  tab.click("Your legs, one by one")
  expect tab.texts(css("thead tr")) == ["Leg Heading Track Turn Sailing Clock"]
  expect tab.texts(css("tbody tr"))[0] == "1 too close 50° 0 s – –"
}

test "the scale's 100 m are as long as 100 m between two turns, and can be read on a phone" {
  tab = open_on_screen("The race", (390, 800))
  for across in [100, 200] { click_place(tab, (across, 100)) }
  turns = tab.bounding_boxes(css(".turn"))
  expect tab.texts(css(".scale")) == ["100 m"] and are_readable(tab, ".scale text")
  expect tab.bounding_box(css(".scale path")).width.is_near(turns[1].x - turns[0].x, 2.0)
}

test "the chart shows the current's direction and strength" {
  tab = open_chapter("The race")
  expect tab.texts(css(".current")) == ["no current"] and tab.count(css(".stream")) == 0
  for (knots, key, side, said) in [
    ("-0.3", "current 0.3 kn", -1, "0.3 kn to the left"),
    ("1", "current 1.0 kn", 1, "1.0 kn to the right"),
  ] {
    set_current(tab, knots)
    expect tab.texts(css(".current")) == [key] and tab.texts(css(".slider b")) == [said]
    for arrow in [".current path", ".scale + .stream"] {
      expect numbers(tab, arrow, "transform")[2] == side
    }
  }
}
