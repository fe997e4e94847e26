import test_tabs { BrowserTab, css }
import ../driving {
  click_place, drag_on_screen, drag_place, hold_place, move_to_place, open_chapter, open_course,
  open_in_use, open_on_screen, run_race, scroll_point_to, scroll_to, set_race, swipe, tap_point,
}
import ../reading { place_of, place_on_screen, point_of, readings, scrolled }
import ../rules/places { Place }

with test_tabs

test "a drag stays in the bay, and is one step to undo" {
  tab = open_course([(200, 100)])
  drag_place(tab, (200, 100), (500, 150))
  expect place_of(tab, ".turn") == (340, 150)
  tab.click("Undo")
  expect place_of(tab, ".turn") == (200, 100)
  tab.click("Clear")
  tab.click("Undo")
  tab.click("Undo")
  expect tab.count(css(".turn")) == 0 and tab.is_disabled("Undo")
}

test "a thirteenth turn is refused, with a reason" {
  tab = open_chapter("The race")
  for i in 0..13 { click_place(tab, (i * 50 - 300, 100)) }
  expect tab.count(css(".turn")) == 12 and tab.is_disabled("Add turn")
  expect tab.is_visible("A course has room for 12 turns.")
}

test "a click anywhere on the mark, the boat or the beach behind it leaves the course as it was" {
  set_time_limit(120s)
  upwind = each(400, 0, -80)
  tab = open_course([(330, 200)])
  for (right, up) in [(0, 0), (2, 1), (-20, 0), (14, -14), (0, 20), (-3, -19)] {
    click_place(tab, (right, upwind + up))
    expect tab.count(css(".turn")) == 1 and readings(tab)[2] == "360 s"
  }

  expect tab.has_text(css("body"), "Your course already runs from the boat to the mark.")
}

test "a click where the mark used to be adds a turn, and one beside the moved mark doesn't" {
  tab = open_chapter("The race")
  drag_place(tab, (0, 400), (340, 440))
  for beside in [(330, 430), (355, 485)] { click_place(tab, beside) }
  expect tab.count(css(".turn")) == 0 and place_of(tab, ".mark") == (340, 440)
  click_place(tab, (0, 400))
  expect place_of(tab, ".turn") == (0, 400)
}

test "the mark is dragged in whole meters, as one step to undo, and the turns stay" {
  tab = open_course([(-230, 140)])
  hold_place(tab, (0, 400))

  // These are points of the drawing, since a place has only whole meters.
  for x in [50.0, 120.0, 200.3] { tab.point_at(css(".stage"), x, -399.8) }
  tab.pointer_up()
  expect tab.attribute(css(".mark"), "cx") == "200" and tab.attribute(css(".mark"), "cy") == "-400"
  expect place_of(tab, ".turn") == (-230, 140) and readings(tab)[2] == "361 s"
  expect tab.attribute(css(".stage"), "aria-label")
    == "A chart of the bay, with the mark 400 meters upwind of the start and 200 to the right"
  tab.click("Undo")
  expect place_of(tab, ".mark") == (0, 400) and place_of(tab, ".turn") == (-230, 140)
}

test "the mark stops at the edges of its water, by pointer or by key" {
  (target, edge, key) = each(
    ((0, 30), (0, 100), "down"),
    ((355, 480), (340, 440), "right"),
    ((-355, -90), (-340, 100), "left"),
    ((-100, 480), (-100, 440), "up"),
  )

  tab = open_chapter("The race")
  drag_place(tab, (0, 400), target)
  tab.press(key)
  expect place_of(tab, ".mark") == edge and tab.count(css(".turn")) == 0
  tab.click("Undo")
  expect place_of(tab, ".mark") == (0, 400) and tab.is_disabled("Undo")
}

test "a press on the mark is a click until the pointer strays, even if a key has moved the mark" {
  (to, is_click) = each(((3, 400), true), ((60, 400), false))
  tab = open_chapter("The race")
  hold_place(tab, (0, 400))
  tab.press("down")
  move_to_place(tab, to)
  tab.pointer_up()
  expect place_of(tab, ".mark") == (0, 395)
  expect tab.has_text(css("body"), "Your course already runs from the boat") == is_click
}

test "where a turn and the mark overlap, a press takes the nearer, and the turn if they're level" {
  (turn, pressed, takes_mark) = each((8, 3, true), (8, 5, false), (0, 0, false), (0, -20, false))
  tab = open_chapter("The race")
  set_race(tab, (0, 400), 0, [(turn, 400)])
  drag_place(tab, (pressed, 400), (200, 300))
  expect place_of(tab, ".mark") == if takes_mark { (200, 300) } else { (0, 400) }
  expect place_of(tab, ".turn") == if takes_mark { (turn, 400) } else { (200, 300) }
  expect tab.is_focused("The mark") == takes_mark
}

test "a turn that was dragged onto the mark can be dragged off again" {
  tab = open_chapter("The race")
  drag_place(tab, (330, 200), (5, 400))
  drag_place(tab, (5, 400), (330, 200))
  expect place_of(tab, ".turn") == (330, 200)
}

// Whether a turn is within a meter of a place, since a pixel may be more than a meter wide.
fn is_turn_near(tab: BrowserTab, turn: Int, place: Place) -> Bool {
  (across, upwind) = place_of(tab, "#turn-{turn}")
  (across - place.0).abs() <= 1 and (upwind - place.1).abs() <= 1
}

test "after a race, on a scrolled page, a turn that's dragged sideways goes just sideways" {
  set_time_limit(120s)
  (shows_her_legs, scroll) = each((false, 400.0), (true, 500.0))
  tab = open_in_use("The race", (1280, 720))
  if shows_her_legs { tab.click(css("summary", text: "Iracema’s legs")) }
  scroll_to(tab, scroll)
  expect scrolled(tab) == scroll
  turn = place_on_screen(tab, (330, 200))
  expect drag_on_screen(tab, turn, turn + Vector { x: -6.0 }, 6)
  expect is_turn_near(tab, 0, (322, 200)) and readings(tab)[2] == "360 s"
}

test "after a race, on a scrolled page, a click that slips a pixel adds a turn where it was" {
  tab = open_in_use("The race", (1280, 720))
  scroll_to(tab, 400.0)
  sea = place_on_screen(tab, (-200, 300))
  expect drag_on_screen(tab, sea, sea + Vector { x: 1.0 }, 1)
  expect is_turn_near(tab, 1, (-199, 300))
}

test "on a narrow screen that's scrolled, a turn follows a drag that changes the words below it" {
  set_time_limit(120s)
  tab = open_on_screen("The race", each((768, 1024), (844, 390)))
  set_race(tab, (0, 400), 0, [(330, 200)])
  scroll_to(tab, 500.0)
  (from, to) = (place_on_screen(tab, (330, 200)), place_on_screen(tab, (330, 245)))
  expect drag_on_screen(tab, from, to, 10)
  expect is_turn_near(tab, 0, (330, 245))
}

test "on a phone, swipes on open sea reach the buttons, and leave the course and the result" {
  set_time_limit(120s)
  (width, height) = each((844, 390), (390, 844))
  tab = open_on_screen("The race", (width, height), has_touch: true)
  set_race(tab, (0, 400), 0, [(330, 200)])
  scroll_point_to(tab, point_of((-200, 300)), 300.0)
  sea = place_on_screen(tab, (-200, 300))
  above = sea + Vector { y: -150.0 }
  for _ in 0..5 {
    if tab.bounding_box("Start the race").y + 40.0 > F64(height) { swipe(tab, sea, above) }
  }

  expect tab.bounding_box("Start the race").y + 40.0 <= F64(height)
  expect tab.count(css(".turn")) == 1 and tab.is_disabled("Undo")

  run_race(tab)
  for way in [100.0, -100.0] {
    scroll_point_to(tab, point_of((-200, 300)), 200.0)
    (from, before) = (place_on_screen(tab, (-200, 300)), scrolled(tab))
    swipe(tab, from, from + Vector { y: way })
    expect scrolled(tab) != before and tab.count(css(".result")) == 1
  }
}

test "on a phone, a finger drags a turn up or down without scrolling, and a tap adds one" {
  set_time_limit(120s)
  tab = open_in_use("The race", each((844, 390), (390, 844)), has_touch: true)
  scroll_point_to(tab, point_of((330, 200)), 250.0)
  before = scrolled(tab)
  for (from, to) in [((330, 200), (330, 280)), ((330, 280), (330, 150))] {
    swipe(tab, place_on_screen(tab, from), place_on_screen(tab, to))
    expect is_turn_near(tab, 0, to) and scrolled(tab) == before
  }

  tap_point(tab, point_of((-200, 300)))
  expect is_turn_near(tab, 1, (-200, 300)) and tab.count(css(".turn")) == 2
}
