// The expected figures come from solving the model's equations separately, by bisection.
import test_tabs { BrowserTab, css }
import ../driving {
  drag_point, open_chapter, open_on_screen, scroll_point_to, set_sliders, slide, swipe, tap_point,
}
import ../reading { are_readable, center, numbers, point_on_screen, readings, scrolled, tip }

with test_tabs

fn advice(tab: BrowserTab) -> Text { tab.texts(css(".callout")).join("") }

test "each heading adds a point, and the highest is recommended" {
  tab = open_chapter("Speed diagram")
  expect advice(tab) == "There are no points yet. Try a heading."
  slide(tab, "Heading", 90)
  expect advice(tab) == "None of your runs has gained ground upwind yet."
  for heading in [30, -48, 60] { slide(tab, "Heading", heading) }
  expect tab.count(css(".point")) == 4 and tab.count(css(".join")) == 2
  expect advice(tab).starts_with("Recommended: 48° left.") and advice(tab).ends_with(" 2.23 kn.")
  expect center(tab, ".best") == (-191, -116)
  expect numbers(tab, ".ceiling", "d") == [-116]
}

test "a click on the diagram steers that way, and the point lands after the slip" {
  tab = open_chapter("Speed diagram")
  drag_point(tab, (173, -100), (173, -100))
  expect readings(tab) == ["60° right", "5.10 kn", "0.72 kn", "1.93 kn"]
  expect tip(tab, ".ink-plain") == (230, -133)
  expect center(tab, ".point") == (249, -100) and tip(tab, ".ink-slip") == (249, -100)
}

test "a drag adds just the heading where it ends, even if it's interrupted" {
  tab = open_chapter("Speed diagram")
  tab.finger_down(css(".stage"), 43.0, -61.0)
  tab.finger_move(css(".stage"), 200.0, 0.0)
  expect tab.count(css(".point")) == 0
  tab.cancel_touch()
  expect center(tab, ".point") == (324, 25)
}

test "slip can cost a heading the recommendation, and a worse run doesn't erase a better" {
  tab = open_chapter("Speed diagram")
  slide(tab, "Heading", 70)
  slide(tab, "Centerboard", 0)
  slide(tab, "Heading", 48)
  expect advice(tab).starts_with("Recommended: 70° right.")
  slide(tab, "Centerboard", 100)
  expect advice(tab).starts_with("Recommended: 48° right.") and tab.count(css(".point")) == 2
}

test "taking the sheet relieves the crew" {
  tab = open_chapter("Speed diagram")
  slide(tab, "Sail", 45)
  slide(tab, "Heading", 90)
  expect not tab.is_checked("The crew trims the sail")
  expect readings(tab) == ["90° right", "6.28 kn", "0.51 kn", "−0.51 kn"]
  tab.click("The crew trims the sail")
  expect tab.value("Sail") == "47"
}

test "a heading from the chapter before is on the diagram, even after a reload" {
  tab = open_chapter("Drive and slip")
  set_sliders(tab, 60, 29, 100)
  tab.reload()
  tab.click("Speed diagram")
  expect center(tab, ".point") == (249, -100)
}

test "two tabs add to the same diagram" {
  (one, other) = (open_chapter("Speed diagram"), open_chapter("Speed diagram"))
  slide(one, "Heading", 60)
  slide(other, "Heading", 90)
  expect one.count(css(".point")) == 2 and other.count(css(".point")) == 2
}

test "the model's curve is hidden until it's asked for, and passes through the best run" {
  tab = open_chapter("Speed diagram")
  expect tab.count(css(".model")) == 0
  tab.click("Show the model’s curve")
  expect tab.count(css(".model[points*=' 191.0,-115.7 ']")) == 2
}

test "the slider adds one point for a drag, and one for each key" {
  tab = open_chapter("Speed diagram")
  tab.point_at("Heading", 150.0, 10.0)
  tab.pointer_down()
  for x in [160.0, 170.0] { tab.point_at("Heading", x, 10.0) }
  tab.pointer_up()
  expect tab.count(css(".point")) == 1
  tab.press("right")
  expect tab.count(css(".point")) == 2
}

test "a diagram with every heading on it still takes a better run" {
  tab = open_chapter("Speed diagram")
  tried = List.filled_by(361, i => "\{\"heading\":{i - 180},\"sheet\":40,\"board\":50}")
  tab.store(:local, "jangada-notes", "\{\"tried\":[{tried.join(",")}]}")
  slide(tab, "Heading", 48)
  expect tab.count(css(".point")) == 360 and advice(tab).starts_with("Recommended: 48° right.")
}

test "of two headings that both show 2.22 knots, the one that gains more is recommended" {
  // 49° gains 2.224 knots, and 50° only 2.217.
  tab = open_chapter("Speed diagram")
  for heading in each([49, 50], [50, 49]) { slide(tab, "Heading", heading) }
  expect advice(tab).starts_with("Recommended: 49° right.")
}

test "a saved diagram with both sides of 180° opens with the better one, and keeps its ticks" {
  slow = `{"heading":-180,"sheet":30,"board":100}`
  fast = `{"heading":180,"sheet":90,"board":100}`
  best = `{"heading":48,"sheet":22,"board":100}`
  tried = each([slow, fast, best], [fast, best, slow]).join(",")
  tab = test_tabs.open_blank_tab()
  tab.store(:local, "jangada-notes", "\{\"tried\":[{tried}],\"done\":[\"many_points\",\"win\"]}")
  tab.visit("/")
  tab.click("Speed diagram")
  expect tab.count(css(".point")) == 2 and advice(tab).starts_with("Recommended: 48° right.")
  tab.click("Your best run on each heading (2)")
  expect tab.texts(css("tbody tr")) == [
    "48° right 2.23 kn 4.22 kn 0.80 kn 22° 100%",
    "180° right −4.79 kn 4.79 kn 0.00 kn 90° 100%",
  ]
  expect tab.texts(css(".done span"))[0] == "Try eight different headings."
  tab.click("The race")
  expect tab.texts(css(".done span")) == ["Beat me to it."]
}

test "180° can be sailed with the sail on either side, and its line goes to both neighbors" {
  side = each(1, -1)
  tab = open_chapter("Speed diagram")
  for heading in [150, -150, side * 180] { slide(tab, "Heading", heading) }
  expect readings(tab)[0] == if side == 1 { "180° right" } else { "180° left" }
  expect numbers(tab, ".jangada", "transform")[2..4] == [side * 180, side]
  expect tab.count(css(".point")) == 3 and tab.count(css(".join")) == 2
}

test "a run that drifts backward has a point, but no line" {
  tab = open_chapter("Speed diagram")
  for heading in [10, 20, 35, 48] { slide(tab, "Heading", heading) }
  expect tab.count(css(".point")) == 4 and tab.count(css(".join")) == 1
  expect numbers(tab, ".join", "points") == [121, -92, 191, -116]
}

test "each spoke is labeled with its angle, which the page says is the track" {
  tab = open_chapter("Speed diagram")
  slide(tab, "Heading", 48)
  expect tab.has_text(css(".intro"), "The spokes measure the track")
  expect tab.has_text(css(".intro"), "the point for a heading of 48° lies by the 60° spoke")
  (x, y) = center(tab, ".point")
  expect Vector { x: F64(x), y: F64(y) }.bearing().is_near(60.0, 2.0)

  spokes = [-150, -120, -90, -60, -30, 0, 30, 60, 90, 120, 150, 180]
  expect tab.texts(css(".spoke")) == spokes.map(degrees => "{degrees.abs()}°")
  for i, degrees in spokes {
    label = ".spoke:nth-of-type({i + 1})"
    (across, down) = (numbers(tab, label, "x")[0], numbers(tab, label, "y")[0])
    expect Vector { x: F64(across), y: F64(down) }.bearing().is_near(F64(degrees), 4.0)
  }
}

test "on a phone, the spokes' labels can be read wherever the best run is" {
  set_time_limit(120s)
  side = each(1, -1)
  tab = open_on_screen("Speed diagram", (390, 800))
  for heading in [84, 75, 65, 48] {
    slide(tab, "Heading", side * heading)
    expect tab.count(css(".best")) == 1 and are_readable(tab, ".spoke, .spokes-key")
  }
}

test "the introduction keeps 48° back until the best angle's tick is earned" {
  tab = open_chapter("Speed diagram")
  slide(tab, "Heading", 60)
  expect not tab.has_text(css("main"), "48°")
  expect tab.texts(css(".intro p"))[0].ends_with("where the boat really goes after slip.")
  slide(tab, "Heading", 50)
  expect tab.has_text(css(".intro"), "after slip. That’s why the point for a heading of 48°")
}

test "on a phone, a swipe away from the ring scrolls and adds no point, and a tap adds one" {
  set_time_limit(120s)
  tab = open_on_screen("Speed diagram", each((844, 390), (390, 844)), has_touch: true)
  scroll_point_to(tab, (173, -100), 300.0)
  (from, before) = (point_on_screen(tab, (173, -100)), scrolled(tab))
  swipe(tab, from, from + Vector { y: -100.0 })
  expect scrolled(tab) > before and tab.count(css(".point")) == 0
  tap_point(tab, (173, -100))
  expect center(tab, ".point") == (249, -100)
}
