import test_tabs { BrowserTab, css }
import ./driving {
  click_place, drag_place, open_chapter, open_course, races_hard, run_race, set_current, set_race,
  set_sliders, slide,
}
import ./reading { angles_in, readings }
import ./rules/places { Place }

with test_tabs

// The goals whose lessons show.
fn ticked(tab: BrowserTab) -> List<Goal> {
  shown = tab.texts(css(".done q"))
  Goal.all.filter(goal => shown.has(goals.lesson(goal)))
}

test "the felt wind's goals are met one by one, and stay met after a reload" {
  tab = open_chapter("The felt wind")
  expect ticked(tab) == []
  slide(tab, "Heading", 20)
  expect ticked(tab) == [:strong_wind]
  slide(tab, "Heading", 180)
  expect ticked(tab) == [:strong_wind]
  slide(tab, "Boat’s speed", 8)
  expect ticked(tab) == [:strong_wind, :soft_wind]
  slide(tab, "Heading", 0)
  tab.reload()
  expect ticked(tab) == [:strong_wind, :soft_wind, :head_to_wind]
  tab.click("Next: Drive and slip")
  expect tab.is_visible("A little drive, and a lot of shove") and ticked(tab) == []
}

test "the bow is in the wind at 2.49° off it, where there's no drive, and not at 2.52°" {
  tab = open_chapter("The felt wind")
  tab.type("Boat’s speed", "2.7")
  slide(tab, "Heading", each(3, -3))
  expect ticked(tab) == []
  tab.type("Boat’s speed", "2.9")
  expect ticked(tab) == [:head_to_wind] and readings(tab)[3] == "No drive"
}

test "lowering the board and letting out the sail meets the second chapter's goals" {
  tab = open_chapter("Drive and slip")
  slide(tab, "Sail", 40)
  expect ticked(tab) == []
  slide(tab, "Centerboard", 100)
  expect ticked(tab) == [:good_grip]
  slide(tab, "Sail", 30)
  expect ticked(tab) == [:good_trim, :good_grip]
}

test "the diagram's goals follow the points" {
  tab = open_chapter("Speed diagram")
  for heading in [0, 20, 30, 40, 60, 70] { slide(tab, "Heading", heading) }
  expect ticked(tab) == []
  slide(tab, "Heading", 90)
  expect ticked(tab) == [:top_speed]
  slide(tab, "Heading", -50)
  expect ticked(tab) == [:many_points, :top_speed, :best_angle]
}

test "a race counts only once it's over, and a dead heat isn't a win" {
  tab = open_course([(165, 100), (-165, 300)])
  tab.click("Start the race")
  expect ticked(tab) == []
  tab.click("Skip to the end")
  tab.click("Clear")
  click_place(tab, (330, 200))
  expect ticked(tab) == [:finish]
  run_race(tab)
  expect ticked(tab) == [:finish, :win]
}

test "a winning course that's drawn after a lost race still has to be raced" {
  tab = open_chapter("The race")
  run_race(tab)
  click_place(tab, (330, 200))
  expect ticked(tab) == []
}

test "a run that passes 6 knots counts, though its heading keeps a slower one that gains more" {
  tab = open_chapter("Speed diagram")
  slide(tab, "Sail", 53)
  slide(tab, "Heading", 84)
  expect ticked(tab) == []
  slide(tab, "Sail", 40)
  expect readings(tab)[1] == "6.18 kn" and ticked(tab) == [:top_speed]
}

test "a slip of 1.00 knots isn't under 1" {
  tab = open_chapter("Drive and slip")
  set_sliders(tab, 46, 20, 77)
  expect readings(tab)[2..] == ["4.01 kn", "1.00 kn"] and ticked(tab) == []
}

test "whatever was tried before, 6 knots is ticked off just when it has been shown" {
  tab = open_chapter("Speed diagram")
  slide(tab, "Sail", 60)
  slide(tab, "Heading", each(70, -79, 82, 86, 100))
  var has_passed = false
  for sheet in [60, 52, 46, 42, 37, 30] {
    slide(tab, "Sail", sheet)
    knots = readings(tab)[1].cut(' ').0.replace("−", "-").to_float() else panic("no speed")
    if knots > 6.0 { has_passed = true }
    expect ticked(tab).has(:top_speed) == has_passed
  }
}

test "her advice on the best angle gives both the heading and the track" {
  tab = open_chapter("Speed diagram")
  slide(tab, "Heading", 48)
  said = tab.texts(css(".done q"))[0]
  expect said.contains("bow about 48°") and said.contains("track about 59°")
}

test "across the wind, she says that it's fast and loses ground, as the figures do" {
  tab = open_chapter("Speed diagram")
  slide(tab, "Heading", 90)
  expect readings(tab) == ["90° right", "6.24 kn", "0.48 kn", "−0.48 kn"]
  expect tab.texts(css(".done q"))
    == ["Sailing across the wind is fast, but straight across it, the slip loses ground."]
}

test "180° left and right are one of the eight headings, and not two" {
  tab = open_chapter("Speed diagram")
  for heading in [40, 60, 70, 90, 120, 150, 180, -180] { slide(tab, "Heading", heading) }
  expect tab.count(css(".point")) == 7 and ticked(tab) == [:top_speed]
  tab.click("Your best run on each heading (7)")
  expect tab.count(css("tbody tr")) == 7
  slide(tab, "Heading", 48)
  expect ticked(tab) == [:many_points, :top_speed, :best_angle]
  expect angles_in(tab.texts(css(".done q"))[2]) == [48, 59]
}

test "one tack that pinches doesn't beat her, and losing takes back no tick" {
  tab = open_course([(290, 200)])
  for (from, to, goals_met) in [(290, 290, 1), (290, 330, 2), (330, 290, 2)] {
    drag_place(tab, (from, 200), (to, 200))
    run_race(tab)
    expect ticked(tab) == [Goal.finish, :win][..goals_met]
  }

  expect tab.texts(css(".done q"))[1].starts_with("I tack twice")
}

test "a win earns the ticks for its mark and its current, and nothing less than a win does" {
  set_time_limit(120s)
  won = [Goal.finish, :win]
  races: List<(Place, Int, List<Place>, List<Goal>)> = [
    ((200, 400), 0, [(-230, 140)], won + [Goal.win_to_side]),
    ((0, 400), 10, [(-305, 255)], won + [Goal.win_in_current]),
    ((-100, 400), -5, [(287, 199)], won + [Goal.win_to_side, :win_in_current]),
    ((-99, 400), -4, [(286, 194)], won),
    ((300, 200), 0, [], [:finish]),
    ((300, 200), -10, [], [:finish]),
    ((300, 200), 10, [], []),
  ]

  (mark, current, turns, earned) = races[each(0..7)]
  tab = open_chapter("The race")
  set_race(tab, mark, current, turns)
  run_race(tab)
  expect ticked(tab) == earned
}

test "a race that's changed after a win has to be raced again for the new ticks" {
  tab = open_chapter("The race")
  set_race(tab, (-99, 400), -4, [(286, 194)])
  run_race(tab)
  tab.press_in("The mark", "shift+left")
  expect ticked(tab) == [:finish, :win]
  run_race(tab)
  set_current(tab, "-0.5")
  expect ticked(tab) == [:finish, :win, :win_to_side]
}

test "ticks that were saved before races could be set are still there" {
  tab = open_chapter("The race")
  tab.store(:local, "jangada-notes", `{"tried":[],"done":["finish","win"]}`)
  tab.reload()
  tab.click("The race")
  expect ticked(tab) == [:finish, :win] and tab.count(css(".goals li")) == 4
}

test "when she races hard, a win is judged against the time that she took" {
  (current, turn, earned) = each(
    (0, (330, 200), [Goal.finish][..]),
    (10, (-305, 255), [Goal.finish, :win, :win_in_current][..]),
  )

  tab = open_chapter("The race")
  set_race(tab, (0, 400), current, [turn])
  tab.click(races_hard)
  run_race(tab)
  expect ticked(tab) == earned

  // The dead heat would have been a win with the switch off, but that hasn't been raced.
  tab.click(races_hard)
  expect ticked(tab) == earned
}

test "her lesson on tacking allows for the switch" {
  expect goals.lesson(:win).starts_with(
    "I tack twice in a zigzag, or once if I’m racing hard and the bay has room at my angle."
  )
}
