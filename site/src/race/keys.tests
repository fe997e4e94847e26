import test_tabs { BrowserTab, css }
import ../driving {
  click_place, drag_place, hold_place, move_to_place, open_chapter, open_course, open_on_screen,
  scroll_point_to, set_race, swipe, tap_point,
}
import ../reading { place_of, place_on_screen, point_of, readings, scrolled, turn_places }
import ../rules/places { Place }

with test_tabs

test "a course can be drawn with the keys" {
  tab = open_chapter("The race")
  tab.press_in("Add turn", "enter")
  for key in ["right", "right", "up"] { tab.press(key) }
  expect place_of(tab, ".turn") == (210, 105)
  expect tab.texts(css(".leg-label"))[0].starts_with("heading")
  tab.press("delete")
  expect tab.count(css(".turn")) == 0
}

test "with Shift, an arrow key moves a turn by one meter" {
  tab = open_chapter("The race")
  tab.press_in("Add turn", "enter")
  tab.press("shift+right")
  expect place_of(tab, ".turn") == (201, 100)
}

// Presses one of two opposite keys until the turn has moved this far.
fn move_by(tab: BrowserTab, meters: Int, less: Str, more: Str) {
  key = if meters < 0 { less } else { more }
  for _ in 0..meters.abs() / 5 { tab.press(key) }
  for _ in 0..meters.abs() % 5 { tab.press("shift+{key}") }
}

test "the keys reach each spot between their long steps, in every direction" {
  set_time_limit(120s)
  offset = each(-6..=6)
  tab = open_chapter("The race")
  tab.press_in("Add turn", "enter")
  move_by(tab, offset, "left", "right")
  move_by(tab, 2 * offset, "up", "down")
  expect place_of(tab, ".turn") == (200 + offset, 100 - 2 * offset)
}

test "the keys move the mark as they do a turn, but can't delete it" {
  tab = open_chapter("The race")
  tab.click("Add turn")
  tab.focus("The mark")
  for key in ["left", "left", "down", "shift+right", "shift+up", "delete"] { tab.press(key) }
  expect place_of(tab, ".mark") == (-9, 396) and place_of(tab, ".turn") == (200, 100)
}

test "deleting a turn in the middle of dragging it leaves the others alone" {
  tab = open_course([(170, 100), (-170, 300)])
  hold_place(tab, (170, 100))
  tab.press("delete")
  move_to_place(tab, (100, 50))
  tab.pointer_up()
  expect place_of(tab, ".turn") == (-170, 300)
}

test "a right click adds no turn, and Backspace removes the one that's pressed, until Undo" {
  tab = open_course([(330, 200)])
  move_to_place(tab, (-200, 300))
  tab.right_click(css(".stage"))
  expect turn_places(tab) == [(330, 200)]

  click_place(tab, (330, 200))
  tab.press("backspace")
  expect turn_places(tab) == []
  expect tab.texts(css(".callout")) == [
    "Leg 1 is too close to the wind to sail. Zigzag wider, outside the dark water. Find a heading on the speed diagram to get guide lines.",
  ]
  tab.click("Undo")
  expect turn_places(tab) == [(330, 200)] and readings(tab)[2] == "360 s"
}

test "the keys act on a turn that has just been clicked onto the sea" {
  tab = open_course([(330, 200)])
  before = scrolled(tab)
  tab.press("down")
  expect turn_places(tab) == [(330, 195)] and readings(tab)[2] == "361 s"
  expect scrolled(tab) == before
  tab.press("delete")
  expect turn_places(tab) == []
}

test "the keys act on the turn that was dragged out from under another" {
  tab = open_chapter("The race")
  for _ in 0..5 { tab.click("Add turn") }
  drag_place(tab, (200, 400), (300, 350))
  tab.press("down")
  expect turn_places(tab) == [(200, 100), (-200, 300), (300, 345), (-200, 400), (200, 400)]
  tab.press("delete")
  expect turn_places(tab) == [(200, 100), (-200, 300), (-200, 400), (200, 400)]
}

test "however a turn was touched, the keys act on that one alone, and on none once it's gone" {
  set_time_limit(120s)
  start: List<Place> = [(-200, 100), (300, 200), (305, 210)]

  // These add a turn before the others, press beside one, drag one that's partly covered, and press
  // the turn that covers it.
  (from, to, position) = each(
    ((100, 60), (100, 60), 0),
    ((-225, 100), (-225, 100), 0),
    ((300, 203), (200, 300), 1),
    ((304, 208), (304, 208), 2),
  )

  is_finger = each(false, true)
  tab = open_chapter("The race")
  set_race(tab, (0, 400), 0, start)
  tab.focus(if is_finger { "The mark" } else { "Turn 3" })
  if is_finger {
    swipe(tab, place_on_screen(tab, from), place_on_screen(tab, to))
  } else {
    drag_place(tab, from, to)
  }

  var expected = turn_places(tab)
  expect place_of(tab, ".turn.selected") == expected[position]
  tab.press("left")
  expected[position].0 -= 5
  expect turn_places(tab) == expected
  _ = expected.remove(position)
  for key in ["delete", "delete", "left"] { tab.press(key) }
  expect turn_places(tab) == expected and place_of(tab, ".mark") == (0, 400)
}

test "after a press on the mark, the arrows move the mark and not the orange turn" {
  tab = open_course([(330, 200)])
  tap_point(tab, point_of((each(0, 25), 400)))
  for key in ["down", "delete"] { tab.press(key) }
  expect place_of(tab, ".mark") == (0, 395) and turn_places(tab) == [(330, 200)]
}

test "giving the keys to a turn that's just off the screen doesn't scroll the page" {
  tab = open_on_screen("The race", (844, 390), has_touch: true)
  set_race(tab, (0, 400), 0, [(330, 200)])
  scroll_point_to(tab, point_of((330, 200)), -20.0)
  (before, beside) = (scrolled(tab), place_on_screen(tab, (330, 170)))
  swipe(tab, beside, beside)
  expect tab.is_focused("Turn 1") and scrolled(tab) == before
}
