// Helpers that open the page and work it. Those that read it back are in reading.tests.
import json
import test_tabs { BrowserTab, css, open_tab, role }
import ./reading { Point, point_of, point_on_screen, scrolled, slider }
import ./rules/places { Place, course_of }
import ./rules/vector { Vector }

pub fn open_chapter(title: Str) -> BrowserTab {
  tab = open_tab("/")
  tab.click(role(:tab, title))
  tab
}

pub fn open_on_screen(title: Str, size: (Int, Int), has_touch: Bool = false) -> BrowserTab {
  tab = test_tabs.open_blank_tab()
  if has_touch { tab.add_touch_screen() }
  tab.resize(size.0, size.1)
  tab.visit("/")
  tab.click(role(:tab, title))
  tab
}

// Opens a chapter with its page as long as it gets, which is after a race if it has one.
pub fn open_in_use(title: Str, size: (Int, Int), has_touch: Bool = false) -> BrowserTab {
  tab = open_on_screen(title, size, has_touch: has_touch)
  if title == "The race" {
    set_race(tab, (0, 400), 0, [(330, 200)])
    run_race(tab)
  }

  tab
}

pub fn slide(tab: BrowserTab, label: Str, amount: Int) { tab.type(slider(label), "{amount}") }

// Sets the three sliders of the second chapter or the third.
pub fn set_sliders(tab: BrowserTab, heading: Int, sheet: Int, board: Int) {
  slide(tab, "Heading", heading)
  slide(tab, "Sail", sheet)
  slide(tab, "Centerboard", board)
}

fn move_to_point(tab: BrowserTab, point: Point) {
  tab.point_at(css(".stage"), F64(point.0), F64(point.1))
}

pub fn drag_point(tab: BrowserTab, from: Point, to: Point) {
  move_to_point(tab, from)
  tab.pointer_down()
  move_to_point(tab, to)
  tab.pointer_up()
}

pub fn click_point(tab: BrowserTab, point: Point) { drag_point(tab, point, point) }

pub fn tap_point(tab: BrowserTab, point: Point) {
  tab.finger_down(css(".stage"), F64(point.0), F64(point.1))
  tab.finger_up()
}

// Scrolls this far down from the top, or as far as the page goes.
pub fn scroll_to(tab: BrowserTab, pixels: F64) {
  tab.scroll_by(css("html"), 0.0, pixels - scrolled(tab))
}

// Scrolls a point of the drawing to this many pixels from the window's top, or as near as it can.
pub fn scroll_point_to(tab: BrowserTab, point: Point, y: F64) {
  scroll_to(tab, scrolled(tab) + point_on_screen(tab, point).y - y)
}

// A hand stays where it is in the window, whatever the page does under it.
pub fn move_mouse(tab: BrowserTab, to: Vector) {
  tab.point_at(css("html"), to.x, to.y + scrolled(tab))
}

// Drags in even steps, and returns whether the drawing stayed where it was until it was let go.
pub fn drag_on_screen(tab: BrowserTab, from: Vector, to: Vector, steps: Int) -> Bool {
  before = tab.bounding_box(css(".stage"))
  move_mouse(tab, from)
  tab.pointer_down()
  var is_still = tab.bounding_box(css(".stage")) == before
  for step in 1..=steps {
    move_mouse(tab, from + (to - from) * (F64(step) / F64(steps)))
    if tab.bounding_box(css(".stage")) != before { is_still = false }
  }

  tab.pointer_up()
  is_still
}

// Slides a finger from one place in the window to another, and lifts it.
pub fn swipe(tab: BrowserTab, from: Vector, to: Vector) {
  top = scrolled(tab)
  tab.finger_down(css("html"), from.x, from.y + top)
  tab.finger_move(css("html"), to.x, to.y + top)
  tab.finger_up()
}

// The rest are for the race, and take places in the bay where those above take points.

// Opens the usual race, and clicks each turn onto the sea.
pub fn open_course(turns: [Place]) -> BrowserTab {
  tab = open_chapter("The race")
  for turn in turns { click_place(tab, turn) }
  tab
}

pub fn click_place(tab: BrowserTab, place: Place) { click_point(tab, point_of(place)) }

pub fn drag_place(tab: BrowserTab, from: Place, to: Place) {
  drag_point(tab, point_of(from), point_of(to))
}

// Presses the mouse's button, and keeps it down.
pub fn hold_place(tab: BrowserTab, place: Place) {
  move_to_place(tab, place)
  tab.pointer_down()
}

pub fn move_to_place(tab: BrowserTab, place: Place) { move_to_point(tab, point_of(place)) }

// Sets a race as another tab would. The current is in tenths of a knot.
pub fn set_race(tab: BrowserTab, mark: Place, current: Int, turns: [Place]) {
  tab.store(:local, "jangada-course", json.encode(course_of(turns, mark: mark, current: current)))
}

pub fn set_current(tab: BrowserTab, knots: Str) { tab.type(slider("Current"), knots) }

pub const races_hard = "Iracema races hard"

// Starts a race and leaves it running, with few enough frames that it's quick to wait for.
pub fn start_race(tab: BrowserTab) {
  tab.set_frame_rate(5)
  tab.click("Start the race")
}

// Races to the end, and returns the result.
pub fn run_race(tab: BrowserTab) -> ignorable Text {
  tab.click("Start the race")
  tab.click("Skip to the end")
  tab.texts(css(".result"))[0]
}

pub fn open_hard_race(mark: Place, current: Int, turns: [Place]) -> BrowserTab {
  tab = open_chapter("The race")
  set_race(tab, mark, current, turns)
  tab.click(races_hard)
  tab
}

// After a race, opens the reader's table of legs and Iracema's, and returns their rows in turn.
pub fn open_leg_tables(tab: BrowserTab) -> List<Text> {
  for table in ["Your legs, one by one", "Iracema’s legs"] {
    tab.click(css("summary", text: table))
  }

  tab.texts(css("tbody tr"))
}
