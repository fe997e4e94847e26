import test_tabs { BrowserTab, css }
import ../driving { click_place, drag_place, open_chapter, open_course, set_current, slide }
import ../reading { numbers, places_along, readings }
import ../rules/boat { Setting }
import ../rules/survey { Survey }

with test_tabs

test "the dark water opens from the first leg that's too close" {
  tab = open_course([(200, 100), (150, 350)])
  expect places_along(tab, ".no-go")[1] == (200, 100)
  expect tab.has_text(css(".callout"), "Leg 2 is too close")
}

test "the gold lines follow the recommended heading's track, with its slip" {
  tab = open_chapter("The race")
  expect tab.count(css(".layline")) == 0
  tab.click("Speed diagram")
  slide(tab, "Heading", -48)
  tab.click("The race")

  // That run gains 2.2254 knots for each 3.6736 across, and the lines are 1500 long.
  expect places_along(tab, ".layline + .layline") == [(-1283, -377), (0, 400), (1283, -377)]
}

test "the gold lines lead up to the mark wherever it is" {
  tab = open_chapter("Speed diagram")
  slide(tab, "Heading", 48)
  tab.click("The race")
  drag_place(tab, (0, 400), (-150, 250))
  expect places_along(tab, ".layline + .layline")[1] == (-150, 250)
}

test "the gold lines stay out of the dark water when the best run had a loose sail" {
  tab = open_chapter("Speed diagram")
  slide(tab, "Sail", 18)
  tab.click("The race")

  // Both open from the start, so the wider one ends further to the right.
  expect places_along(tab, ".no-go + .layline")[2].0 >= places_along(tab, ".no-go")[2].0
}

test "whichever run is recommended, its gold lines can be sailed, on the heading that's named" {
  model = Survey()
  board = each(0, 50, 90, 100)
  for heading in -90..=90 {
    for sheet in 5..=90 {
      best = Trial.of(boat.settle(Setting { heading, sheet, board }))
      if best.upwind <= 0 { continue }
      pace = model.pace_along(vector.toward(guide_tracks(best, 0).right + 1e-9, 100.0), 0)
      expect pace is some(held) and held.degrees_off_wind >= heading.abs()

      // Any higher, a boat can slip onto the track of a faster heading, which the race then sails.
      if heading.abs() >= 37 { expect pace?.degrees_off_wind == heading.abs() }
    }
  }
}

// The bearings of a V's left and right arms.
fn arms(tab: BrowserTab, selector: Str) -> List<Int> {
  points = numbers(tab, selector, "points")
  [0, 4].map(end => {
    arm = Vector { x: F64(points[end] - points[2]), y: F64(points[end + 1] - points[3]) }
    arm.bearing().round().to_int_clamped()
  })
}

test "the guides and the hint allow for the current, and the speed diagram doesn't" {
  tab = open_chapter("Speed diagram")
  slide(tab, "Heading", each(48, -48))
  tab.click("The race")
  click_place(tab, (330, 200))
  set_current(tab, "1")
  expect tab.texts(css(".leg-label"))[0] == "too close track 59°"
  expect arms(tab, ".no-go") == [-33, 62] and arms(tab, ".no-go + .layline") == [-50, 65]
  expect places_along(tab, ".no-go + .layline")[1] == (0, 0)

  // The track of 65° to the right comes up to the mark from its left.
  expect arms(tab, ".layline + .layline") == [65 - 180, 180 - 50]
  expect tab.has_text(css(".callout"), "48°, makes tracks of 50° to the left and 65° to the right")
  tab.click("Speed diagram")
  expect readings(tab)[3] == "2.23 kn"
}
