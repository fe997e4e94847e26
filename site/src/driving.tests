// Helpers that open the page and work it. Those that read it back are in reading.tests.
import json
import test_tabs { BrowserTab, css, open_tab, role }
import ./reading { on_screen, scrolled }
import ./rules/course { Course, Spot }
import ./rules/vector { Vector }

pub fn open_chapter(title: Str) -> BrowserTab {
  tab = open_tab("/")
  tab.click(role(:tab, title))
  tab
}

pub fn open_on_screen(title: Str, size: (Int, Int), has_touch: Bool = false) -> BrowserTab {
  tab = test_tabs.open_blank_tab()
  if has_touch { tab.add_touch_screen() }
  tab.resize(size.0, size.1)
  tab.visit("/")
  tab.click(role(:tab, title))
  tab
}

pub fn slide(tab: BrowserTab, slider: Str, amount: Int) {
  tab.type(css("input[aria-label='{slider}']"), "{amount}")
}

pub fn set_current(tab: BrowserTab, knots: Str) {
  tab.type(css("input[aria-label='Current']"), knots)
}

pub const races_hard = "Iracema races hard"

pub fn drag_point(tab: BrowserTab, from: (Int, Int), to: (Int, Int)) {
  tab.point_at(css(".stage"), F64(from.0), F64(from.1))
  tab.pointer_down()
  tab.point_at(css(".stage"), F64(to.0), F64(to.1))
  tab.pointer_up()
}

pub fn click_point(tab: BrowserTab, point: (Int, Int)) { drag_point(tab, point, point) }

pub fn tap_point(tab: BrowserTab, point: (Int, Int)) {
  tab.finger_down(css(".stage"), F64(point.0), F64(point.1))
  tab.finger_up()
}

// Scrolls this far down from the top, or as far as the page goes.
pub fn scroll_to(tab: BrowserTab, pixels: F64) {
  tab.scroll_by(css("html"), 0.0, pixels - scrolled(tab))
}

// Scrolls a point of the drawing to this many pixels from the window's top, or as near as it can.
pub fn scroll_point_to(tab: BrowserTab, point: (Int, Int), y: F64) {
  scroll_to(tab, scrolled(tab) + on_screen(tab, point).y - y)
}

// A hand stays where it is in the window, whatever the page does under it.
pub fn move_mouse(tab: BrowserTab, to: Vector) {
  tab.point_at(css("html"), to.x, to.y + scrolled(tab))
}

// Drags in even steps, and returns whether the drawing stayed where it was until it was let go.
pub fn drag_on_screen(tab: BrowserTab, from: Vector, to: Vector, steps: Int) -> Bool {
  before = tab.bounding_box(css(".stage"))
  move_mouse(tab, from)
  tab.pointer_down()
  var is_still = tab.bounding_box(css(".stage")) == before
  for step in 1..=steps {
    move_mouse(tab, from + (to - from) * (F64(step) / F64(steps)))
    if tab.bounding_box(css(".stage")) != before { is_still = false }
  }

  tab.pointer_up()
  is_still
}

// Slides a finger from one place in the window to another, and lifts it.
pub fn swipe(tab: BrowserTab, from: Vector, to: Vector) {
  top = scrolled(tab)
  tab.finger_down(css("html"), from.x, from.y + top)
  tab.finger_move(css("html"), to.x, to.y + top)
  tab.finger_up()
}

// Sets a race as another tab would. A place is (meters to the right, meters upwind), and the
// current is in tenths of a knot.
pub fn set_race(tab: BrowserTab, mark: (Int, Int), current: Int, turns: [(Int, Int)]) {
  drawn = Course {
    turns: turns.map(((across, upwind)) => Spot { across, upwind }),
    mark: Spot { across: mark.0, upwind: mark.1 },
    current,
  }

  tab.store(:local, "jangada-course", json.encode(drawn))
}

// Races to the end, and returns the result.
pub fn run_race(tab: BrowserTab) -> Text {
  tab.click("Start the race")
  tab.click("Skip to the end")
  tab.texts(css(".result"))[0]
}
