// Helpers that read figures and drawings back from the page.
import json
import test_tabs { BrowserTab, css, open_tab, role }
import ./rules/course { Course, Spot }
import ./rules/vector { Vector }

pub fn open_chapter(title: Str) -> BrowserTab {
  tab = open_tab("/")
  tab.click(role(:tab, title))
  tab
}

pub fn readings(tab: BrowserTab) -> List<Text> { tab.texts(css(".readings dd")) }

// The numbers in an attribute such as a transform or a path, each to the nearest whole.
pub fn numbers(tab: BrowserTab, selector: Str, attribute: Str) -> List<Int> {
  text = tab.attribute(css(selector), attribute) else panic("there's no such attribute")
  spaced = text.replace("(", " ").replace(")", " ").replace(",", " ")
  spaced.words().list().filter_map(word => word.to_float()).map(x => x.round().to_int_clamped())
}

// Where an arrow's head is.
pub fn tip(tab: BrowserTab, selector: Str) -> (Int, Int) {
  found = numbers(tab, ".arrow{selector} path", "transform")
  (found[0], found[1])
}

pub fn center(tab: BrowserTab, selector: Str) -> (Int, Int) {
  (numbers(tab, selector, "cx")[0], numbers(tab, selector, "cy")[0])
}

pub fn drag(tab: BrowserTab, from: (Int, Int), to: (Int, Int)) {
  tab.point_at(css(".stage"), F64(from.0), F64(from.1))
  tab.pointer_down()
  tab.point_at(css(".stage"), F64(to.0), F64(to.1))
  tab.pointer_up()
}

pub fn slide(tab: BrowserTab, slider: Str, amount: Int) {
  tab.type(css("input[aria-label='{slider}']"), "{amount}")
}

pub fn set_current(tab: BrowserTab, knots: Str) {
  tab.type(css("input[aria-label='Current']"), knots)
}

pub const races_hard = "Iracema races hard"

pub fn click_at(tab: BrowserTab, point: (Int, Int)) { drag(tab, point, point) }

// Sets a race as another tab would. A place is (meters to the right, meters upwind), and the
// current is in tenths of a knot.
pub fn set_race(tab: BrowserTab, mark: (Int, Int), current: Int, turns: [(Int, Int)]) {
  drawn = Course {
    turns: turns.map(((across, upwind)) => Spot { across, upwind }),
    mark: Spot { across: mark.0, upwind: mark.1 },
    current,
  }

  tab.store(:local, "jangada-course", json.encode(drawn))
}

// Races to the end, and returns the result.
pub fn run_race(tab: BrowserTab) -> Text {
  tab.click("Start the race")
  tab.click("Skip to the end")
  tab.texts(css(".result"))[0]
}

// The angles in some words, such as the 48 of "48° left".
pub fn angles_in(words: Str) -> List<Int> {
  words.words()
    .list()
    .filter(word => word.contains("°"))
    .filter_map(word => word.cut_text("°").0.to_int())
}

// Whether each of these labels is large enough to read, inside the drawing, and clear of all its
// other words.
pub fn are_readable(tab: BrowserTab, selector: Str) -> Bool {
  stage = tab.bounding_box(css(".stage"))
  words = tab.bounding_boxes(css(".stage text"))
  tab.bounding_boxes(css(selector)).all(label => {
    label.height >= 12.0
      and stage.x <= label.x <= stage.x + stage.width - label.width
      and stage.y <= label.y <= stage.y + stage.height - label.height
      and words.count(other => other.overlaps(label)) == 1
  })
}

pub fn open_on_screen(title: Str, size: (Int, Int), has_touch: Bool = false) -> BrowserTab {
  tab = test_tabs.open_blank_tab()
  if has_touch { tab.add_touch_screen() }
  tab.resize(size.0, size.1)
  tab.visit("/")
  tab.click(role(:tab, title))
  tab
}

// How far down the page has been scrolled, in pixels.
pub fn scrolled(tab: BrowserTab) -> F64 { -tab.bounding_box(css("html")).y }

// Scrolls this far down from the top, or as far as the page goes.
pub fn scroll_to(tab: BrowserTab, pixels: F64) {
  tab.scroll_by(css("html"), 0.0, pixels - scrolled(tab))
}

// Where a point of the drawing is in the window.
pub fn on_screen(tab: BrowserTab, point: (Int, Int)) -> Vector {
  (stage, view_box) = (tab.bounding_box(css(".stage")), numbers(tab, ".stage", "viewBox"))
  inside = Vector { x: F64(point.0 - view_box[0]), y: F64(point.1 - view_box[1]) }
  Vector { x: stage.x, y: stage.y } + inside * (stage.width / F64(view_box[2]))
}

// A hand stays where it is in the window, whatever the page does under it.
pub fn move_mouse(tab: BrowserTab, to: Vector) {
  tab.point_at(css("html"), to.x, to.y + scrolled(tab))
}

// Drags in even steps, and returns whether the drawing stayed where it was until it was let go.
pub fn drag_on_screen(tab: BrowserTab, from: Vector, to: Vector, steps: Int) -> Bool {
  before = tab.bounding_box(css(".stage"))
  move_mouse(tab, from)
  tab.pointer_down()
  var is_still = tab.bounding_box(css(".stage")) == before
  for step in 1..=steps {
    move_mouse(tab, from + (to - from) * (F64(step) / F64(steps)))
    if tab.bounding_box(css(".stage")) != before { is_still = false }
  }

  tab.pointer_up()
  is_still
}

// Slides a finger from one place in the window to another, and lifts it.
pub fn swipe(tab: BrowserTab, from: Vector, to: Vector) {
  top = scrolled(tab)
  tab.finger_down(css("html"), from.x, from.y + top)
  tab.finger_move(css("html"), to.x, to.y + top)
  tab.finger_up()
}

pub fn tap_at(tab: BrowserTab, point: (Int, Int)) {
  tab.finger_down(css(".stage"), F64(point.0), F64(point.1))
  tab.finger_up()
}

// Scrolls a point of the drawing to this many pixels from the window's top, or as near as it can.
pub fn scroll_point_to(tab: BrowserTab, point: (Int, Int), y: F64) {
  scroll_to(tab, scrolled(tab) + on_screen(tab, point).y - y)
}

// All that the browser keeps.
pub fn saved(tab: BrowserTab) -> List<Text> {
  ["jangada-notes", "jangada-course"].filter_map(key => tab.stored(:local, key))
}
