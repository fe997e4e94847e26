// The expected figures come from solving the model's equations separately, by bisection.
import test_tabs { css }
import ../driving { click_point, drag_point, open_chapter, open_on_screen, set_sliders, slide }
import ../reading { are_readable, center, numbers, readings, tip }

test "lowering the board cuts the slip" with test_tabs {
  tab = open_chapter("Drive and slip")
  tab.type("Heading", "90")
  tab.type("Sail", "45")
  tab.type("Centerboard", "0")
  expect readings(tab) == ["468 N", "542 N", "5.89 kn", "1.77 kn"]
  drag_point(tab, center(tab, ".grip-board circle"), (-285, 0))
  expect readings(tab) == ["574 N", "662 N", "6.28 kn", "0.51 kn"]
  expect tab.is_visible("The sail is drawing. You travel 5° off where you point.")
}

test "the arrows show the figures, on either side" with test_tabs {
  side = each(1, -1)
  tab = open_chapter("Drive and slip")
  tab.type("Heading", "{side * 90}")
  tab.type("Sail", "45")
  tab.type("Centerboard", "100")

  // From the belly of the sail at (37, 61), drive is 161 long, and the sideways push is 185.
  expect tip(tab, ".ink-drive") == (side * 198, 61)
  expect tip(tab, ".ink-slip") == (side * 37, 246)
  expect tip(tab, ".ink-plain") == (side * 198, 246)
  expect tip(tab, ".ink-motion") == (side * 214, 18)

  // The felt wind is 65° off the bow, and the boat is mirrored when its sail is on the left.
  expect numbers(tab, ".breeze", "transform") == [side * 25]
  expect numbers(tab, ".jangada", "transform") == [0, 0, side * 90, side * 2, 2]
  expect numbers(tab, ".sail", "transform") == [0, -22, -45]
}

test "steered into the wind, the sail flaps and no trim gives drive" with test_tabs {
  tab = open_chapter("Drive and slip")
  drag_point(tab, center(tab, ".grip-bow circle"), (0, -240))
  for sheet in ["5", "45", "90"] {
    tab.type("Sail", sheet)
    expect readings(tab) == ["−43 N", "0 N", "−2.03 kn", "0.00 kn"]
    expect tab.count(css(".stage .flapping")) == 1
  }
}

test "the boom and the force's arrow both trim the sail" with test_tabs {
  tab = open_chapter("Drive and slip")
  expect tab.is_visible("The sail is too tight, and has stalled. Let it out.")
  tab.type("Heading", "-90")

  // The mast is at (-44, 0).
  drag_point(tab, center(tab, ".grip-boom circle"), (56, 100))
  expect tab.value("Sail") == "45"

  // This takes the arrow 15° further round the mast.
  (x, y) = center(tab, ".grip-force circle")
  swung = toward(Vector { x: F64(x + 44), y: F64(y) }.bearing() + 15.0, 180.0)
  drag_point(tab, (x, y), (swung.x.round().to_int_clamped() - 44, swung.y.round().to_int_clamped()))
  expect tab.value("Sail") == "60"
  drag_point(tab, center(tab, ".grip-boom circle"), (100, -100))
  expect tab.value("Sail") == "5"
}

test "steering adds a point to the diagram, and a click on open water doesn't" with test_tabs {
  tab = open_chapter("Drive and slip")
  click_point(tab, (-300, 250))
  drag_point(tab, center(tab, ".grip-bow circle"), (0, -240))
  tab.click("Speed diagram")
  expect center(tab, ".point") == (0, 106)
}

test "the advice never finds fault with the best trim" {
  for heading in 30..=180 {
    said = advice(survey.best_trim(heading, 100))
    expect said.starts_with("The sail is drawing") or said.starts_with("With the wind behind")
  }
}

test "the advice says that no trim works just where none gains ground" {
  for heading in -60..=60 {
    trimmed = survey.best_trim(heading, 100)
    expect advice(trimmed).starts_with("You’re too close") == (trimmed.upwind() <= 0.0)
  }
}

test "touching the force's ring doesn't haul in a loose sail" with test_tabs {
  tab = open_chapter("Drive and slip")
  tab.type("Sail", "60")
  (x, y) = center(tab, ".grip-force circle")
  drag_point(tab, (x, y), (x, y + 1))
  expect tab.value("Sail") == "60"
}

test "moving any ring by a pixel changes no setting by more than a pixel's worth" with test_tabs {
  set_time_limit(120s)
  sliders = ["Heading", "Sail", "Centerboard"]

  // The sail is stalled, drawing, nearly flapping, flapping, and pushed from behind.
  start = each([68, 17, 10], [-48, 22, 100], [68, 45, 50], [-30, 80, 0], [170, 85, 100])
  tab = open_chapter("Drive and slip")
  for grip in Grip.all {
    for i, label in sliders { slide(tab, label, start[i]) }
    (x, y) = center(tab, ".grip-{grip.name} circle")
    drag_point(tab, (x, y), (x + 1, y))
    for i, label in sliders {
      expect tab.value(label).to_int() is some(amount) and (amount - start[i]).abs() <= 1
    }
  }
}

test "the chapter opens with a bold arrow of drive, clear of the hull" with test_tabs {
  tab = open_chapter("Drive and slip")
  expect readings(tab)[..2] == ["181 N", "767 N"]
  from = ["x1", "y1"].map(name => F64(numbers(tab, ".bold.ink-drive line", name)[0]))
  (start, (x, y)) = (Vector { x: from[0], y: from[1] }, tip(tab, ".ink-drive"))
  expect (Vector { x: F64(x), y: F64(y) } - start).length() >= 50.0

  // The hull and its foam reach 36 from the centerline, and the arrow's head 13 from its own.
  expect toward(68.0, 1.0).cross(start) > 36.0 + 13.0
}

test "at every setting, the force's parts are in proportion, and their arrows fit the drawing" {
  heading = each(-36..=36) * 5
  for sheet in 5..=90 {
    for board in [0, 10, 50, 100] {
      shown = boat.settle(Setting { heading, sheet, board })
      (force, parts) = (shown.force(), Split.of(shown.force(), Rig.of(shown), boat_size))
      expect (parts.drive.length() * force.side.abs()).is_near(
        parts.side.length() * force.drive.abs(),
        1e-6,
      )
      for end in [parts.start + parts.drive, parts.start + parts.side, parts.tip()] {
        expect end.x.abs() < 360.0 and -285.0 < end.y < 315.0
      }
    }
  }
}

test "on a phone, the force's labels can be read, from the opening to the hardest push"
    with test_tabs {
  set_time_limit(120s)
  side = each(1, -1)
  tab = open_on_screen("Drive and slip", (390, 800))
  for setting in [
    [68, 17, 10],
    [40, 9, 100],
    [60, 20, 100],
    [90, 45, 100],
    [120, 70, 100],
    [180, 90, 100],
  ] {
    set_sliders(tab, side * setting[0], setting[1], setting[2])
    expect are_readable(tab, ".forces ~ text")
  }
}

test "running downwind, a sail that's hauled right in is too tight" with test_tabs {
  set_time_limit(120s)
  too_tight = "The sail is too tight, and has stalled. Let it out."
  tab = open_chapter("Drive and slip")
  slide(tab, "Centerboard", 100)
  slide(tab, "Heading", 180)
  for (sheet, speed, said) in [
    (5, "2.01 kn", too_tight),
    (17, "3.39 kn", too_tight),
    (35, "4.29 kn", too_tight),
    (90, "4.79 kn", "With the wind behind, the sail is simply pushed along."),
  ] {
    slide(tab, "Sail", sheet)
    expect readings(tab)[2] == speed and tab.texts(css(".callout")) == [said]
    expect tab.attribute(css(".sail g"), "transform") == "scale(0.7 1)"
  }

  for (heading, sheet, said) in [(170, 17, too_tight), (120, 85, "The sail is drawing.")] {
    slide(tab, "Heading", heading)
    slide(tab, "Sail", sheet)
    expect tab.has_text(css(".callout"), said)
  }
}

test "at any heading and depth of board, hauling in never cures a sail that's too tight" {
  set_time_limit(5m)
  heading = each(0..=180)
  for board in 0..=100 {
    var was_too_tight = false
    for sheet in reverse 5..=90 {
      shown = boat.settle(Setting { heading, sheet, board })
      is_too_tight = advice(shown).contains("too tight")
      if was_too_tight { expect is_too_tight and Rig.of(shown).shape == :stalled }
      was_too_tight = is_too_tight
    }
  }
}

test "the advice tells a flapping sail from one with too little drive" with test_tabs {
  tab = open_chapter("Drive and slip")
  set_sliders(tab, 68, 70, 10)
  expect readings(tab)[2] == "−1.24 kn"
  expect tab.texts(css(".callout")) == ["The sail is flapping like a flag. Haul it in."]
  set_sliders(tab, 26, 9, 0)
  expect tab.texts(css(".callout"))
    == ["The sail has wind in it, but too little drive to move ahead."]
}
