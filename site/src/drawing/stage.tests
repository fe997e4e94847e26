// What a press does on the drawing, in every chapter.
import test_tabs { BrowserTab, css }
import ../driving { drag_point, open_in_use, open_on_screen, scroll_to, swipe }
import ../reading { point_on_screen, saved, scrolled }

with test_tabs

// A page test can't press the middle button, which is number 1.
test "only the main button begins a press" {
  button = each(0, 1, 2)
  expect Press.idle.admits(PointerEvent { button }) == (button == 0)
}

// Where the things that can be dragged are.
fn handles(tab: BrowserTab) -> List<Vector> {
  tab.bounding_boxes(css(".handle, .turn, .mark"))
    .map(box => Vector { x: box.x + box.width / 2.0, y: box.y + box.height / 2.0 })
}

// All that a reader could lose: the figures, the words and what's saved.
fn work(tab: BrowserTab) -> List<Text> { tab.texts(css(".readings, .panel, .coach")) + saved(tab) }

// Swipes from a place on the page, and returns whether the page followed the finger.
fn scrolls(tab: BrowserTab, from: Vector, by: Vector) -> Bool {
  scroll_to(tab, from.y - 200.0)
  before = scrolled(tab)
  start = from - Vector { y: before }
  swipe(tab, start, start + by)
  (before - scrolled(tab)) / by.y > 0.5
}

const titles = ["The felt wind", "Drive and slip", "Speed diagram", "The race"]

test "in every chapter, a swipe that starts away from the handles scrolls and changes nothing" {
  set_time_limit(120s)
  tab = open_in_use(titles[each(0..4)], each((844, 390), (390, 844)), has_touch: true)
  scroll_to(tab, 0.0)
  (stage, grips, before) = (tab.bounding_box(css(".stage")), handles(tab), work(tab))
  scale = stage.width / 720.0

  // These are all over the drawing, just out of each handle's reach, and on each slider.
  spread = [(0.1, 0.9), (0.3, 0.3), (0.5, 0.82), (0.9, 0.1)].map(((across, down)) => {
    Vector { x: stage.x + stage.width * across, y: stage.y + stage.height * down }
  })

  near = grips.map(grip => grip + Vector { x: -44.0 * scale })
  sliders = tab.bounding_boxes(css("input[type=range]"))
    .map(box => Vector { x: box.x + box.width * 0.2, y: box.y + box.height / 2.0 })
  starts = (spread + near + sliders).filter(
    start => grips.all(grip => (grip - start).length() > 42.0 * scale)
  )
  expect starts.size >= 5

  for i, start in starts {
    by = if i % 2 == 0 { Vector { x: 50.0, y: -80.0 } } else { Vector { x: -10.0, y: 80.0 } }
    expect scrolls(tab, start, by) and work(tab) == before
  }
}

test "a finger drags every handle from the edge of its reach, and doesn't scroll" {
  set_time_limit(120s)
  tab = open_in_use(titles[each(0..4)], (390, 844), has_touch: true)
  scale = tab.bounding_box(css(".stage")).width / 720.0
  scroll_to(tab, 200.0)
  for i in 0..handles(tab).size {
    grip = handles(tab)[i]
    from = grip + Vector { y: -36.0 * scale }
    swipe(tab, from, from + Vector { x: -20.0, y: 60.0 })
    expect scrolled(tab) == 200.0 and handles(tab)[i] != grip
  }
}

test "a tap, or a drag that sets off sideways, does with a finger what it does with the mouse" {
  set_time_limit(120s)
  (title, to) = (each("Speed diagram", "The race"), each((-200, -100), (100, -160)))
  (phone, desk) = (open_on_screen(title, (1280, 800)), test_tabs.open_tab("/", browser: "desk"))
  desk.click(title)
  swipe(phone, point_on_screen(phone, (-200, -100)), point_on_screen(phone, to))
  drag_point(desk, (-200, -100), to)
  expect saved(phone).size == 1 and work(phone) == work(desk)
}
