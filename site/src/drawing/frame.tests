// That the drawing stays still while it's pressed, in every chapter.
import test_tabs { BrowserTab, css }
import ../driving { drag_on_screen, move_mouse, open_in_use, open_on_screen, scroll_to }
import ../reading { Point, center, place_on_screen, point_of, point_on_screen, saved, scrolled }

with test_tabs

// A drag that changes the words around the drawing, by earning a tick, changing the advice or
// calling off a race.
data Drag { chapter: Str, handle: Str, to: Point }

const drags = [
  Drag { chapter: "The felt wind", handle: ".handle.ink-motion", to: (0, -140) },
  Drag { chapter: "Drive and slip", handle: ".grip-bow circle", to: (10, -100) },
  Drag { chapter: "Speed diagram", handle: ".handle", to: (75, 0) },
  Drag { chapter: "The race", handle: ".turn", to: point_of((200, 300)) },
  Drag { chapter: "The race", handle: ".mark", to: point_of((300, 350)) },
]

// Scrolls as far down as leaves both points in view, where a change in the page's length matters.
fn scroll_up_to(tab: BrowserTab, one: Point, other: Point) {
  scroll_to(tab, 5000.0)
  hidden = 20.0 - min(point_on_screen(tab, one).y, point_on_screen(tab, other).y)
  if hidden > 0.0 { scroll_to(tab, scrolled(tab) - hidden) }
}

test "every drawing stays still on the screen while it's dragged, however the page changes" {
  set_time_limit(120s)
  (drag, size) = (drags[each(0..drags.size)], each((1280, 720), (768, 1024), (844, 390)))
  tab = open_in_use(drag.chapter, size)
  from = center(tab, drag.handle)
  scroll_up_to(tab, from, drag.to)
  words = tab.texts(css(".panel, .coach"))
  expect drag_on_screen(tab, point_on_screen(tab, from), point_on_screen(tab, drag.to), 4)
  expect tab.texts(css(".panel, .coach")) != words
}

test "a double click that calls off a race adds one turn, and the room comes back out of sight" {
  set_time_limit(120s)
  tab = open_in_use("The race", each((1280, 720), (768, 1024)))
  scroll_up_to(tab, point_of((-200, 300)), point_of((-200, 300)))
  (stage, sea) = (tab.bounding_box(css(".stage")), place_on_screen(tab, (-200, 300)))
  for _ in 0..2 { expect drag_on_screen(tab, sea, sea, 1) }
  expect tab.bounding_box(css(".stage")) == stage and tab.count(css(".turn")) == 2

  kept = tab.bounding_box(css(".chapter")).height
  scroll_to(tab, 0.0)
  expect tab.bounding_box(css(".chapter")).height < kept
}

test "a drawing stays still when it's let go, though that adds words above it or beside it" {
  set_time_limit(120s)
  (size, scroll) = each(((390, 844), 460.0), ((1280, 720), 330.0), ((1280, 720), 230.0))
  tab = open_on_screen("Speed diagram", size)
  scroll_to(tab, scroll)
  (top, best) = (tab.bounding_box(css(".stage")).y, point_on_screen(tab, (149, -134)))
  expect drag_on_screen(tab, best, best, 1)
  test_tabs.wait(100ms)
  expect tab.has_text(css(".intro"), "48°") and tab.bounding_box(css(".stage")).y.is_near(top, 1.0)
}

test "a chapter that's opened in the middle of a drag has its usual layout" {
  tab = open_on_screen("Speed diagram", (768, 1024))
  usual = tab.bounding_boxes(css(".chapter, .stage"))
  tab.click("The race")
  move_mouse(tab, place_on_screen(tab, (200, 300)))
  tab.pointer_down()
  tab.press_in("The race", "left")
  expect tab.bounding_boxes(css(".chapter, .stage")) == usual
}

test "a drawing that's held stays still when the page is scrolled, and nothing is saved" {
  set_time_limit(120s)
  tab = open_in_use("The race", each((1280, 720), (768, 1024)))
  scroll_to(tab, 400.0)
  (stage, before) = (tab.bounding_box(css(".stage")), saved(tab))
  move_mouse(tab, place_on_screen(tab, (330, 200)))
  tab.pointer_down()
  tab.press("pageup")
  test_tabs.wait(1s)
  expect scrolled(tab) < 400.0 and tab.bounding_box(css(".stage")) == stage
  tab.pointer_up()
  expect saved(tab) == before
}
