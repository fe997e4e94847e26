import test_tabs { BrowserTab, css }
import ../driving {
  click_place, drag_on_screen, drag_place, hold_place, move_to_place, open_chapter, open_course,
  open_in_use, open_on_screen, run_race, scroll_point_to, scroll_to, set_current, set_race, slide,
  swipe, tap_point,
}
import ../reading {
  are_readable, numbers, place_of, place_on_screen, places_along, point_of, readings, scrolled,
  turn_places,
}
import ../rules/boat { Setting }
import ../rules/places { Place }
import ../rules/survey { Survey }

with test_tabs

test "the straight line is too close, and one click makes a course that can be sailed" {
  tab = open_chapter("The race")
  expect tab.texts(css(".leg-label")) == ["too close track 0°"] and readings(tab)[2] == "–"
  click_place(tab, (330, 200))
  expect tab.texts(css(".leg-label"))
    == ["heading 48° track 59° · 175 s", "heading 48° track 59° · 175 s"]
  expect readings(tab)[..3] == ["350 s", "10 s", "360 s"]
  expect places_along(tab, ".leg + .leg") == [(330, 200), (0, 400)]
}

test "a drag stays in the bay, and is one step to undo" {
  tab = open_course([(200, 100)])
  drag_place(tab, (200, 100), (500, 150))
  expect place_of(tab, ".turn") == (340, 150)
  tab.click("Undo")
  expect place_of(tab, ".turn") == (200, 100)
  tab.click("Clear")
  tab.click("Undo")
  tab.click("Undo")
  expect tab.count(css(".turn")) == 0 and tab.is_disabled("Undo")
}

test "the turn that's removed is the one that was last touched" {
  tab = open_course([(-170, 300), (170, 100)])
  tab.click("Remove turn")
  expect place_of(tab, ".turn") == (-170, 300) and tab.is_disabled("Remove turn")
}

test "a course can be drawn with the keys" {
  tab = open_chapter("The race")
  tab.press_in("Add turn", "enter")
  for key in ["right", "right", "up"] { tab.press(key) }
  expect place_of(tab, ".turn") == (210, 105)
  expect tab.texts(css(".leg-label"))[0].starts_with("heading")
  tab.press("delete")
  expect tab.count(css(".turn")) == 0
}

test "deleting a turn in the middle of dragging it leaves the others alone" {
  tab = open_course([(170, 100), (-170, 300)])
  hold_place(tab, (170, 100))
  tab.press("delete")
  move_to_place(tab, (100, 50))
  tab.pointer_up()
  expect place_of(tab, ".turn") == (-170, 300)
}

test "a thirteenth turn is refused, with a reason" {
  tab = open_chapter("The race")
  for i in 0..13 { click_place(tab, (i * 50 - 300, 100)) }
  expect tab.count(css(".turn")) == 12 and tab.is_disabled("Add turn")
  expect tab.is_visible("A course has room for 12 turns.")
}

test "the gold lines follow the recommended heading's track, with its slip" {
  tab = open_chapter("The race")
  expect tab.count(css(".layline")) == 0
  tab.click("Speed diagram")
  slide(tab, "Heading", -48)
  tab.click("The race")

  // That run gains 2.2254 knots for each 3.6736 across, and the lines are 1500 long.
  expect places_along(tab, ".layline + .layline") == [(-1283, -377), (0, 400), (1283, -377)]
}

test "the dark water opens from the first leg that's too close" {
  tab = open_course([(200, 100), (150, 350)])
  expect places_along(tab, ".no-go")[1] == (200, 100)
  expect tab.has_text(css(".callout"), "Leg 2 is too close")
}

test "a course is still there after a reload" {
  tab = open_course([(330, 200)])
  tab.reload()
  tab.click("The race")
  expect readings(tab)[2] == "360 s"
}

test "a click anywhere on the mark, the boat or the beach behind it leaves the course as it was" {
  set_time_limit(120s)
  upwind = each(400, 0, -80)
  tab = open_course([(330, 200)])
  for (right, up) in [(0, 0), (2, 1), (-20, 0), (14, -14), (0, 20), (-3, -19)] {
    click_place(tab, (right, upwind + up))
    expect tab.count(css(".turn")) == 1 and readings(tab)[2] == "360 s"
  }

  expect tab.has_text(css("body"), "Your course already runs from the boat to the mark.")
}

test "a turn that was dragged onto the mark can be dragged off again" {
  tab = open_chapter("The race")
  drag_place(tab, (330, 200), (5, 400))
  drag_place(tab, (5, 400), (330, 200))
  expect place_of(tab, ".turn") == (330, 200)
}

test "the gold lines stay out of the dark water when the best run had a loose sail" {
  tab = open_chapter("Speed diagram")
  slide(tab, "Sail", 18)
  tab.click("The race")

  // Both open from the start, so the wider one ends further to the right.
  expect places_along(tab, ".no-go + .layline")[2].0 >= places_along(tab, ".no-go")[2].0
}

test "whichever run is recommended, its gold lines can be sailed, on the heading that's named" {
  model = Survey()
  board = each(0, 50, 90, 100)
  for heading in -90..=90 {
    for sheet in 5..=90 {
      best = Trial.of(boat.settle(Setting { heading, sheet, board }))
      if best.upwind <= 0 { continue }
      pace = model.pace_along(vector.toward(guide_tracks(best, 0).right + 1e-9, 100.0), 0)
      expect pace is some(held) and held.degrees_off_wind >= heading.abs()

      // Any higher, a boat can slip onto the track of a faster heading, which the race then sails.
      if heading.abs() >= 37 { expect pace?.degrees_off_wind == heading.abs() }
    }
  }
}

test "Add turn goes on from the last turn, even if that's been dragged below another" {
  tab = open_course([(330, 200)])
  drag_place(tab, (-100, 300), (-20, 60))
  tab.click("Add turn")
  expect place_of(tab, "#turn-0") == (330, 200) and place_of(tab, "#turn-2") == (200, 170)
}

test "with Shift, an arrow key moves a turn by one meter" {
  tab = open_chapter("The race")
  tab.press_in("Add turn", "enter")
  tab.press("shift+right")
  expect place_of(tab, ".turn") == (201, 100)
}

// Presses one of two opposite keys until the turn has moved this far.
fn move_by(tab: BrowserTab, meters: Int, less: Str, more: Str) {
  key = if meters < 0 { less } else { more }
  for _ in 0..meters.abs() / 5 { tab.press(key) }
  for _ in 0..meters.abs() % 5 { tab.press("shift+{key}") }
}

test "the keys reach each spot between their long steps, in every direction" {
  set_time_limit(120s)
  offset = each(-6..=6)
  tab = open_chapter("The race")
  tab.press_in("Add turn", "enter")
  move_by(tab, offset, "left", "right")
  move_by(tab, 2 * offset, "up", "down")
  expect place_of(tab, ".turn") == (200 + offset, 100 - 2 * offset)
}

test "a leg that's drawn at 50° is too close, and shows its track and no heading" {
  tab = open_course([(238, 200)])
  expect tab.texts(css(".leg-label"))[0] == "too close track 50°"
  tab.click("Your legs, one by one")
  expect tab.texts(css("thead tr")) == ["Leg Heading Track Turn Sailing Clock"]
  expect tab.texts(css("tbody tr"))[0] == "1 too close 50° 0 s – –"
}

test "the scale's 100 m are as long as 100 m between two turns, and can be read on a phone" {
  tab = open_on_screen("The race", (390, 800))
  for across in [100, 200] { click_place(tab, (across, 100)) }
  turns = tab.bounding_boxes(css(".turn"))
  expect tab.texts(css(".scale")) == ["100 m"] and are_readable(tab, ".scale text")
  expect tab.bounding_box(css(".scale path")).width.is_near(turns[1].x - turns[0].x, 2.0)
}

test "the third added turn stops level with the mark" {
  tab = open_chapter("The race")
  for _ in 0..4 { tab.click("Add turn") }
  expect turn_places(tab) == [(200, 100), (-200, 300), (200, 400), (-200, 400)]
  expect tab.has_text(css(".callout"), "Every leg can be sailed")
}

test "the mark is dragged in whole meters, as one step to undo, and the turns stay" {
  tab = open_course([(-230, 140)])
  hold_place(tab, (0, 400))

  // These are points of the drawing, since a place has only whole meters.
  for x in [50.0, 120.0, 200.3] { tab.point_at(css(".stage"), x, -399.8) }
  tab.pointer_up()
  expect tab.attribute(css(".mark"), "cx") == "200" and tab.attribute(css(".mark"), "cy") == "-400"
  expect place_of(tab, ".turn") == (-230, 140) and readings(tab)[2] == "361 s"
  expect tab.attribute(css(".stage"), "aria-label")
    == "A chart of the bay, with the mark 400 meters upwind of the start and 200 to the right"
  tab.click("Undo")
  expect place_of(tab, ".mark") == (0, 400) and place_of(tab, ".turn") == (-230, 140)
}

test "the mark stops at the edges of its water, by pointer or by key" {
  (target, edge, key) = each(
    ((0, 30), (0, 100), "down"),
    ((355, 480), (340, 440), "right"),
    ((-355, -90), (-340, 100), "left"),
    ((-100, 480), (-100, 440), "up"),
  )

  tab = open_chapter("The race")
  drag_place(tab, (0, 400), target)
  tab.press(key)
  expect place_of(tab, ".mark") == edge and tab.count(css(".turn")) == 0
  tab.click("Undo")
  expect place_of(tab, ".mark") == (0, 400) and tab.is_disabled("Undo")
}

test "the keys move the mark as they do a turn, but can't delete it" {
  tab = open_chapter("The race")
  tab.click("Add turn")
  tab.focus("The mark")
  for key in ["left", "left", "down", "shift+right", "shift+up", "delete"] { tab.press(key) }
  expect place_of(tab, ".mark") == (-9, 396) and place_of(tab, ".turn") == (200, 100)
}

test "where a turn and the mark overlap, a press takes the nearer, and the turn if they're level" {
  (turn, pressed, takes_mark) = each((8, 3, true), (8, 5, false), (0, 0, false), (0, -20, false))
  tab = open_chapter("The race")
  set_race(tab, (0, 400), 0, [(turn, 400)])
  drag_place(tab, (pressed, 400), (200, 300))
  expect place_of(tab, ".mark") == if takes_mark { (200, 300) } else { (0, 400) }
  expect place_of(tab, ".turn") == if takes_mark { (turn, 400) } else { (200, 300) }
  expect tab.is_focused("The mark") == takes_mark
}

test "a click where the mark used to be adds a turn, and one beside the moved mark doesn't" {
  tab = open_chapter("The race")
  drag_place(tab, (0, 400), (340, 440))
  for beside in [(330, 430), (355, 485)] { click_place(tab, beside) }
  expect tab.count(css(".turn")) == 0 and place_of(tab, ".mark") == (340, 440)
  click_place(tab, (0, 400))
  expect place_of(tab, ".turn") == (0, 400)
}

test "the chart shows the current's direction and strength" {
  tab = open_chapter("The race")
  expect tab.texts(css(".current")) == ["no current"] and tab.count(css(".stream")) == 0
  for (knots, key, side, said) in [
    ("-0.3", "current 0.3 kn", -1, "0.3 kn to the left"),
    ("1", "current 1.0 kn", 1, "1.0 kn to the right"),
  ] {
    set_current(tab, knots)
    expect tab.texts(css(".current")) == [key] and tab.texts(css(".slider b")) == [said]
    for arrow in [".current path", ".scale + .stream"] {
      expect numbers(tab, arrow, "transform")[2] == side
    }
  }
}

test "twelve added turns stay level with a near mark, and can be sailed in the strongest current" {
  tab = open_chapter("The race")
  drag_place(tab, (0, 400), (0, 30))
  set_current(tab, "1")
  for _ in 0..12 { tab.click("Add turn") }
  for turn in 0..12 { expect place_of(tab, "#turn-{turn}").1 <= 100 }
  expect place_of(tab, ".mark") == (0, 100)
  expect tab.count(css(".leg")) == 13 and tab.count(css(".too-close")) == 0
}

// The bearings of a V's left and right arms.
fn arms(tab: BrowserTab, selector: Str) -> List<Int> {
  points = numbers(tab, selector, "points")
  [0, 4].map(end => {
    arm = Vector { x: F64(points[end] - points[2]), y: F64(points[end + 1] - points[3]) }
    arm.bearing().round().to_int_clamped()
  })
}

test "the guides and the hint allow for the current, and the speed diagram doesn't" {
  tab = open_chapter("Speed diagram")
  slide(tab, "Heading", each(48, -48))
  tab.click("The race")
  click_place(tab, (330, 200))
  set_current(tab, "1")
  expect tab.texts(css(".leg-label"))[0] == "too close track 59°"
  expect arms(tab, ".no-go") == [-33, 62] and arms(tab, ".no-go + .layline") == [-50, 65]
  expect places_along(tab, ".no-go + .layline")[1] == (0, 0)

  // The track of 65° to the right comes up to the mark from its left.
  expect arms(tab, ".layline + .layline") == [65 - 180, 180 - 50]
  expect tab.has_text(css(".callout"), "48°, makes tracks of 50° to the left and 65° to the right")
  tab.click("Speed diagram")
  expect readings(tab)[3] == "2.23 kn"
}

test "the gold lines lead up to the mark wherever it is" {
  tab = open_chapter("Speed diagram")
  slide(tab, "Heading", 48)
  tab.click("The race")
  drag_place(tab, (0, 400), (-150, 250))
  expect places_along(tab, ".layline + .layline")[1] == (-150, 250)
}

// Whether a turn is within a meter of a place, since a pixel may be more than a meter wide.
fn is_turn_near(tab: BrowserTab, turn: Int, place: Place) -> Bool {
  (across, upwind) = place_of(tab, "#turn-{turn}")
  (across - place.0).abs() <= 1 and (upwind - place.1).abs() <= 1
}

test "after a race, on a scrolled page, a turn that's dragged sideways goes just sideways" {
  set_time_limit(120s)
  (shows_her_legs, scroll) = each((false, 400.0), (true, 500.0))
  tab = open_in_use("The race", (1280, 720))
  if shows_her_legs { tab.click(css("summary", text: "Iracema’s legs")) }
  scroll_to(tab, scroll)
  expect scrolled(tab) == scroll
  turn = place_on_screen(tab, (330, 200))
  expect drag_on_screen(tab, turn, turn + Vector { x: -6.0 }, 6)
  expect is_turn_near(tab, 0, (322, 200)) and readings(tab)[2] == "360 s"
}

test "after a race, on a scrolled page, a click that slips a pixel adds a turn where it was" {
  tab = open_in_use("The race", (1280, 720))
  scroll_to(tab, 400.0)
  sea = place_on_screen(tab, (-200, 300))
  expect drag_on_screen(tab, sea, sea + Vector { x: 1.0 }, 1)
  expect is_turn_near(tab, 1, (-199, 300))
}

test "on a narrow screen that's scrolled, a turn follows a drag that changes the words below it" {
  set_time_limit(120s)
  tab = open_on_screen("The race", each((768, 1024), (844, 390)))
  set_race(tab, (0, 400), 0, [(330, 200)])
  scroll_to(tab, 500.0)
  (from, to) = (place_on_screen(tab, (330, 200)), place_on_screen(tab, (330, 245)))
  expect drag_on_screen(tab, from, to, 10)
  expect is_turn_near(tab, 0, (330, 245))
}

test "on a phone, swipes on open sea reach the buttons, and leave the course and the result" {
  set_time_limit(120s)
  (width, height) = each((844, 390), (390, 844))
  tab = open_on_screen("The race", (width, height), has_touch: true)
  set_race(tab, (0, 400), 0, [(330, 200)])
  scroll_point_to(tab, point_of((-200, 300)), 300.0)
  sea = place_on_screen(tab, (-200, 300))
  above = sea + Vector { y: -150.0 }
  for _ in 0..5 {
    if tab.bounding_box("Start the race").y + 40.0 > F64(height) { swipe(tab, sea, above) }
  }

  expect tab.bounding_box("Start the race").y + 40.0 <= F64(height)
  expect tab.count(css(".turn")) == 1 and tab.is_disabled("Undo")

  run_race(tab)
  for way in [100.0, -100.0] {
    scroll_point_to(tab, point_of((-200, 300)), 200.0)
    (from, before) = (place_on_screen(tab, (-200, 300)), scrolled(tab))
    swipe(tab, from, from + Vector { y: way })
    expect scrolled(tab) != before and tab.count(css(".result")) == 1
  }
}

test "on a phone, a finger drags a turn up or down without scrolling, and a tap adds one" {
  set_time_limit(120s)
  tab = open_in_use("The race", each((844, 390), (390, 844)), has_touch: true)
  scroll_point_to(tab, point_of((330, 200)), 250.0)
  before = scrolled(tab)
  for (from, to) in [((330, 200), (330, 280)), ((330, 280), (330, 150))] {
    swipe(tab, place_on_screen(tab, from), place_on_screen(tab, to))
    expect is_turn_near(tab, 0, to) and scrolled(tab) == before
  }

  tap_point(tab, point_of((-200, 300)))
  expect is_turn_near(tab, 1, (-200, 300)) and tab.count(css(".turn")) == 2
}

test "the keys act on the turn that was dragged out from under another" {
  tab = open_chapter("The race")
  for _ in 0..5 { tab.click("Add turn") }
  drag_place(tab, (200, 400), (300, 350))
  tab.press("down")
  expect turn_places(tab) == [(200, 100), (-200, 300), (300, 345), (-200, 400), (200, 400)]
  tab.press("delete")
  expect turn_places(tab) == [(200, 100), (-200, 300), (-200, 400), (200, 400)]
}

test "the keys act on a turn that has just been clicked onto the sea" {
  tab = open_course([(330, 200)])
  before = scrolled(tab)
  tab.press("down")
  expect turn_places(tab) == [(330, 195)] and readings(tab)[2] == "361 s"
  expect scrolled(tab) == before
  tab.press("delete")
  expect turn_places(tab) == []
}

test "however a turn was touched, the keys act on that one alone, and on none once it's gone" {
  set_time_limit(120s)
  start: List<Place> = [(-200, 100), (300, 200), (305, 210)]

  // These add a turn before the others, press beside one, drag one that's partly covered, and press
  // the turn that covers it.
  (from, to, position) = each(
    ((100, 60), (100, 60), 0),
    ((-225, 100), (-225, 100), 0),
    ((300, 203), (200, 300), 1),
    ((304, 208), (304, 208), 2),
  )

  is_finger = each(false, true)
  tab = open_chapter("The race")
  set_race(tab, (0, 400), 0, start)
  tab.focus(if is_finger { "The mark" } else { "Turn 3" })
  if is_finger {
    swipe(tab, place_on_screen(tab, from), place_on_screen(tab, to))
  } else {
    drag_place(tab, from, to)
  }

  var expected = turn_places(tab)
  expect place_of(tab, ".turn.selected") == expected[position]
  tab.press("left")
  expected[position].0 -= 5
  expect turn_places(tab) == expected
  _ = expected.remove(position)
  for key in ["delete", "delete", "left"] { tab.press(key) }
  expect turn_places(tab) == expected and place_of(tab, ".mark") == (0, 400)
}

test "after a press on the mark, the arrows move the mark and not the orange turn" {
  tab = open_course([(330, 200)])
  tap_point(tab, point_of((each(0, 25), 400)))
  for key in ["down", "delete"] { tab.press(key) }
  expect place_of(tab, ".mark") == (0, 395) and turn_places(tab) == [(330, 200)]
}

test "giving the keys to a turn that's just off the screen doesn't scroll the page" {
  tab = open_on_screen("The race", (844, 390), has_touch: true)
  set_race(tab, (0, 400), 0, [(330, 200)])
  scroll_point_to(tab, point_of((330, 200)), -20.0)
  (before, beside) = (scrolled(tab), place_on_screen(tab, (330, 170)))
  swipe(tab, beside, beside)
  expect tab.is_focused("Turn 1") and scrolled(tab) == before
}

test "a right click adds no turn, and Backspace removes the one that's pressed, until Undo" {
  tab = open_course([(330, 200)])
  move_to_place(tab, (-200, 300))
  tab.right_click(css(".stage"))
  expect turn_places(tab) == [(330, 200)]

  click_place(tab, (330, 200))
  tab.press("backspace")
  expect turn_places(tab) == []
  expect tab.texts(css(".callout")) == [
    "Leg 1 is too close to the wind to sail. Zigzag wider, outside the dark water. Find a heading on the speed diagram to get guide lines.",
  ]
  tab.click("Undo")
  expect turn_places(tab) == [(330, 200)] and readings(tab)[2] == "360 s"
}

test "a press on the mark is a click until the pointer strays, even if a key has moved the mark" {
  (to, is_click) = each(((3, 400), true), ((60, 400), false))
  tab = open_chapter("The race")
  hold_place(tab, (0, 400))
  tab.press("down")
  move_to_place(tab, to)
  tab.pointer_up()
  expect place_of(tab, ".mark") == (0, 395)
  expect tab.has_text(css("body"), "Your course already runs from the boat") == is_click
}
