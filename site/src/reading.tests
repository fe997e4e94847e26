// Helpers that read figures and drawings back from the page. Those that work it are in
// driving.tests.
import test_tabs { BrowserTab, css }
import ./rules/places { Place }
import ./rules/vector { Vector }

// A point of a drawing, as (x, y) in its SVG, where y runs down. The race's tests use a Place
// instead, whose second number runs up.
pub type Point = (Int, Int)

pub fn slider(label: Str) -> Text { css("input[aria-label='{label}']") }

pub fn readings(tab: BrowserTab) -> List<Text> { tab.texts(css(".readings dd")) }

// The numbers in an attribute such as a transform or a path, each to the nearest whole.
pub fn numbers(tab: BrowserTab, selector: Str, attribute: Str) -> List<Int> {
  text = tab.attribute(css(selector), attribute) else panic("there's no such attribute")
  spaced = text.replace("(", " ").replace(")", " ").replace(",", " ")
  spaced.words().list().filter_map(word => word.to_float()).map(x => x.round().to_int_clamped())
}

// Where an arrow's head is.
pub fn tip(tab: BrowserTab, selector: Str) -> Point {
  found = numbers(tab, ".arrow{selector} path", "transform")
  (found[0], found[1])
}

pub fn center(tab: BrowserTab, selector: Str) -> Point {
  (numbers(tab, selector, "cx")[0], numbers(tab, selector, "cy")[0])
}

// The angles in some words, such as the 48 of "48° left".
pub fn angles_in(words: Str) -> List<Int> {
  words.words()
    .list()
    .filter(word => word.contains("°"))
    .filter_map(word => word.cut_text("°").0.to_int())
}

// Whether each of these labels is large enough to read, inside the drawing, and clear of all its
// other words.
pub fn are_readable(tab: BrowserTab, selector: Str) -> Bool {
  stage = tab.bounding_box(css(".stage"))
  words = tab.bounding_boxes(css(".stage text"))
  tab.bounding_boxes(css(selector)).all(label => {
    label.height >= 12.0
      and stage.x <= label.x <= stage.x + stage.width - label.width
      and stage.y <= label.y <= stage.y + stage.height - label.height
      and words.count(other => other.overlaps(label)) == 1
  })
}

// How far down the page has been scrolled, in pixels.
pub fn scrolled(tab: BrowserTab) -> F64 { -tab.bounding_box(css("html")).y }

// Where a point of the drawing is in the window.
pub fn point_on_screen(tab: BrowserTab, point: Point) -> Vector {
  (stage, view_box) = (tab.bounding_box(css(".stage")), numbers(tab, ".stage", "viewBox"))
  inside = Vector { x: F64(point.0 - view_box[0]), y: F64(point.1 - view_box[1]) }
  Vector { x: stage.x, y: stage.y } + inside * (stage.width / F64(view_box[2]))
}

// All that the browser keeps.
pub fn saved(tab: BrowserTab) -> List<Text> {
  ["jangada-notes", "jangada-course"].filter_map(key => tab.stored(:local, key))
}

// The rest read the race's chart, which is drawn at one unit to the meter.

pub fn point_of(place: Place) -> Point { (place.0, -place.1) }

fn place_at(point: Point) -> Place { (point.0, -point.1) }

pub fn place_on_screen(tab: BrowserTab, place: Place) -> Vector {
  point_on_screen(tab, point_of(place))
}

// Where a turn or the mark is.
pub fn place_of(tab: BrowserTab, selector: Str) -> Place { place_at(center(tab, selector)) }

pub fn turn_places(tab: BrowserTab) -> List<Place> {
  List.filled_by(tab.count(css(".turn")), turn => place_of(tab, "#turn-{turn}"))
}

// The corners of a leg, a trail or a guide.
pub fn places_along(tab: BrowserTab, selector: Str) -> List<Place> {
  found = numbers(tab, selector, "points")
  List.filled_by(found.size / 2, i => place_at((found[2 * i], found[2 * i + 1])))
}

// The reader's boat is in "plain" ink, and Iracema's is in "felt".
pub fn boat_place(tab: BrowserTab, ink: Str) -> Place {
  found = numbers(tab, ".racer.ink-{ink} .jangada", "transform")
  place_at((found[0], found[1]))
}
