import test_tabs { css }
import ./driving { open_on_screen, scroll_to, swipe }
import ./reading { readings, scrolled, slider }
import ./rules/vector { Vector }

test "a finger sets a slider by a tap or by sliding along it, and not by scrolling" with test_tabs {
  set_time_limit(120s)
  (by, heading, points) = each(
    (Vector {}, "0", 1),
    (Vector { x: 180.0, y: -30.0 }, "180", 1),
    (Vector { y: -80.0 }, "35", 0),
    (Vector { x: 70.0, y: -80.0 }, "35", 0),
  )

  tab = open_on_screen("Speed diagram", (390, 844), has_touch: true)
  scroll_to(tab, 400.0)
  track = tab.bounding_box(slider("Heading"))
  middle = Vector { x: track.x + track.width / 2.0, y: track.y + track.height / 2.0 }
  swipe(tab, middle, middle + by)
  expect tab.value("Heading") == heading and readings(tab)[0].starts_with("{heading}°")
  expect tab.count(css(".point")) == points and (scrolled(tab) == 400.0) == (points == 1)

  // The keys work as ever afterward.
  tab.press_in("Heading", "home")
  expect readings(tab)[0] == "180° left"
}
