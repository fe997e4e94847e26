// Helpers that read figures and drawings back from the page.
import json
import test_tabs { BrowserTab, css, open_tab, role }
import ./rules/course { Course, Spot }

pub fn open_chapter(title: Str) -> BrowserTab {
  tab = open_tab("/")
  tab.click(role(:tab, title))
  tab
}

pub fn readings(tab: BrowserTab) -> List<Text> { tab.texts(css(".readings dd")) }

// The numbers in an attribute such as a transform or a path, each to the nearest whole.
pub fn numbers(tab: BrowserTab, selector: Str, attribute: Str) -> List<Int> {
  text = tab.attribute(css(selector), attribute) else panic("there's no such attribute")
  spaced = text.replace("(", " ").replace(")", " ").replace(",", " ")
  spaced.words().list().filter_map(word => word.to_float()).map(x => x.round().to_int_clamped())
}

// Where an arrow's head is.
pub fn tip(tab: BrowserTab, selector: Str) -> (Int, Int) {
  found = numbers(tab, ".arrow{selector} path", "transform")
  (found[0], found[1])
}

pub fn center(tab: BrowserTab, selector: Str) -> (Int, Int) {
  (numbers(tab, selector, "cx")[0], numbers(tab, selector, "cy")[0])
}

pub fn drag(tab: BrowserTab, from: (Int, Int), to: (Int, Int)) {
  tab.point_at(css(".stage"), F64(from.0), F64(from.1))
  tab.pointer_down()
  tab.point_at(css(".stage"), F64(to.0), F64(to.1))
  tab.pointer_up()
}

pub fn slide(tab: BrowserTab, slider: Str, amount: Int) {
  tab.type(css("input[aria-label='{slider}']"), "{amount}")
}

pub fn set_current(tab: BrowserTab, knots: Str) {
  tab.type(css("input[aria-label='Current']"), knots)
}

pub const races_hard = "Iracema races hard"

pub fn click_at(tab: BrowserTab, point: (Int, Int)) { drag(tab, point, point) }

// Sets a race as another tab would. A place is (meters to the right, meters upwind), and the
// current is in tenths of a knot.
pub fn set_race(tab: BrowserTab, mark: (Int, Int), current: Int, turns: [(Int, Int)]) {
  drawn = Course {
    turns: turns.map(((across, upwind)) => Spot { across, upwind }),
    mark: Spot { across: mark.0, upwind: mark.1 },
    current,
  }

  tab.store(:local, "jangada-course", json.encode(drawn))
}

// Races to the end, and returns the result.
pub fn run_race(tab: BrowserTab) -> Text {
  tab.click("Start the race")
  tab.click("Skip to the end")
  tab.texts(css(".result"))[0]
}

// The angles in some words, such as the 48 of "48° left".
pub fn angles_in(words: Str) -> List<Int> {
  words.words()
    .list()
    .filter(word => word.contains("°"))
    .filter_map(word => word.cut_text("°").0.to_int())
}

// Whether each of these labels is large enough to read, inside the drawing, and clear of all its
// other words.
pub fn are_readable(tab: BrowserTab, selector: Str) -> Bool {
  stage = tab.bounding_box(css(".stage"))
  words = tab.bounding_boxes(css(".stage text"))
  tab.bounding_boxes(css(selector)).all(label => {
    label.height >= 12.0
      and stage.x <= label.x <= stage.x + stage.width - label.width
      and stage.y <= label.y <= stage.y + stage.height - label.height
      and words.count(other => other.overlaps(label)) == 1
  })
}
