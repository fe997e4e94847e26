// Whole races, with what the chart, the figures, the tables and the result show of each.
import test_tabs { BrowserTab, css, wait }
import ../driving {
  open_chapter, open_course, open_hard_race, open_leg_tables, races_hard, run_race, set_race,
  start_race,
}
import ../reading { boat_place, places_along, readings, turn_places }
import ../rules/places { Place }

with test_tabs

test "the first race in README.md goes as it says" {
  set_time_limit(120s)
  tab = open_chapter("The race")
  expect tab.has_text(css(".callout"), "too close to the wind to sail")
  for _ in 0..2 { tab.click("Add turn") }
  run_race(tab)
  expect readings(tab)[2..] == ["384 s", "371 s"]

  tab.click("Clear")
  tab.click("Add turn")
  for _ in 0..26 { tab.press("right") }
  for _ in 0..20 { tab.press("up") }
  expect turn_places(tab) == [(330, 200)] and run_race(tab).starts_with("You win by 11 seconds!")
  expect open_leg_tables(tab)[..2]
    == ["1 48° right 59° 0 s 175 s 175 s", "2 48° left 59° 10 s 175 s 360 s"]
}

test "one tack at the best angle beats two" {
  tab = open_course([(330, 200)])
  start_race(tab)
  wait(4s)

  // The first leg gains 200 m in 175 s.
  clock = tab.texts(css(".clock"))[0].cut(' ').0.to_int() else 0
  upwind = boat_place(tab, "plain").1
  expect 90 < clock < 120 and (upwind - clock * 200 / 175).abs() <= 2
  expect readings(tab)[3] == "?"

  wait(11s)
  expect readings(tab) == ["350 s", "10 s", "360 s", "371 s"]
  expect tab.texts(css(".callout")) == [
    "You win by 11 seconds! You spent 1 s less sailing, and 10 s less turning. Iracema zigzagged, starting to the left, and tacked twice. She held a heading of 48° on a track of 59°, sailing for 351 s and tacking for 20 s.",
  ]
  expect places_along(tab, ".ink-felt .trail")[..4] == [(0, 0), (-165, 100), (165, 300), (0, 400)]
}

test "a boat that pinches loses more in sailing than it saves in turning" {
  tab = open_course([(290, 200)])
  run_race(tab)
  expect tab.texts(css(".leg-label")) == List.filled(2, "you: heading 42° track 55° · 183 s")
  expect readings(tab) == ["366 s", "10 s", "376 s", "371 s"]
  expect tab.texts(css(".result"))[0]
    .starts_with("Iracema wins by 5 seconds. You spent 15 s more sailing, and 10 s less turning.")
}

test "with the mark to one side, a short tack and a long one beat her" {
  tab = open_chapter("The race")
  set_race(tab, (200, 400), 0, [(-230, 140)])
  expect run_race(tab)
    == "You win by 9 seconds! You spent 1 s more sailing, and 10 s less turning. Iracema zigzagged, starting to the right, and tacked twice. She held a heading of 48° on a track of 59°, sailing for 350 s and tacking for 20 s."
  expect readings(tab) == ["351 s", "10 s", "361 s", "370 s"]
  expect open_leg_tables(tab) == [
    "1 48° left 59° 0 s 123 s 123 s",
    "2 48° right 59° 10 s 228 s 361 s",
    "1 48° right 59° 0 s 114 s 114 s",
    "2 48° left 59° 10 s 122 s 246 s",
    "3 48° right 59° 10 s 114 s 370 s",
  ]
  for ink in ["plain", "felt"] { expect boat_place(tab, ink) == (200, 400) }
}

test "in a current, her two tracks differ, and she starts against it" {
  (side, first, second) = each((1, "left", "right"), (-1, "right", "left"))
  tab = open_chapter("The race")
  set_race(tab, (0, 400), side * 10, [(side * -305, 255)])
  expect run_race(tab)
    == "You win by 12 seconds! You spent 2 s less sailing, and 10 s less turning. Iracema zigzagged, starting to the {first}, and tacked twice. She held a heading of 48° on tracks of 50°, 65° and 50°, sailing for 352 s and tacking for 20 s."
  expect open_leg_tables(tab) == [
    "1 48° {first} 50° 0 s 223 s 223 s",
    "2 48° {second} 65° 10 s 127 s 360 s",
    "1 48° {first} 50° 0 s 112 s 112 s",
    "2 48° {second} 65° 10 s 128 s 250 s",
    "3 48° {first} 50° 10 s 112 s 372 s",
  ]
}

test "a leg that goes right with the bow to the left is a tack, and a stuck boat doesn't drift" {
  tab = open_chapter("The race")
  set_race(tab, (0, 200), 10, [(300, 120), (310, 20)])
  run_race(tab)
  expect open_leg_tables(tab)[..3] == [
    "1 55° right 68° 0 s 110 s 110 s",
    "2 174° left 174° 10 s 41 s 161 s",
    "3 57° left 60° 2 s 171 s 334 s",
  ]

  set_race(tab, (300, 400), 10, [(300, 120)])
  expect run_race(tab).starts_with("You got stuck on leg 2")
  expect boat_place(tab, "plain") == (300, 120)
}

// The start, and the ends of her first legs, as her trail shows them.
fn her_trail(tab: BrowserTab, legs: Int) -> List<Place> {
  places_along(tab, ".ink-felt .trail")[..legs + 1]
}

test "racing hard, she's level with one tack at the best angle, and the switch calls off a race" {
  tab = open_hard_race((0, 400), 0, [(330, 200)])
  expect run_race(tab)
    == "A dead heat! You were level in both sailing and turning. Iracema zigzagged, starting to the left, and tacked once. She held a heading of 48° on a track of 59°, sailing for 350 s and tacking for 10 s."
  expect readings(tab) == ["350 s", "10 s", "360 s", "360 s"]
  expect open_leg_tables(tab)[2..]
    == ["1 48° left 59° 0 s 175 s 175 s", "2 48° right 59° 10 s 175 s 360 s"]
  expect her_trail(tab, 2) == [(0, 0), (-330, 200), (0, 400)]

  tab.click(races_hard)
  expect tab.count(css(".result")) == 0 and tab.count(css(".clock")) == 0
  expect run_race(tab).starts_with("You win by 11 seconds!")
  expect readings(tab) == ["350 s", "10 s", "360 s", "371 s"]
}

test "racing hard, she beats one tack that pinches, all in the sailing" {
  tab = open_hard_race((0, 400), 0, [(300, 200)])
  expect run_race(tab).starts_with(
    "Iracema wins by 8 seconds. You spent 8 s more sailing, and were level in turning."
  )
  expect readings(tab) == ["358 s", "10 s", "368 s", "360 s"]
}

test "racing hard in a current, she has two tracks, and starts against it" {
  (side, first, second) = each((1, "left", "right"), (-1, "right", "left"))
  tab = open_hard_race((0, 400), side * 10, [(side * -305, 255)])
  expect run_race(tab)
    == "You win by 1 second! You spent 1 s less sailing, and were level in turning. Iracema zigzagged, starting to the {first}, and tacked once. She held a heading of 48° on tracks of 50° and 65°, sailing for 351 s and tacking for 10 s."
  expect readings(tab)[2..] == ["360 s", "361 s"]
  expect open_leg_tables(tab)[2..]
    == ["1 48° {first} 50° 0 s 223 s 223 s", "2 48° {second} 65° 10 s 128 s 361 s"]
}

test "racing hard, she takes the straight leg only if it's as quick as one tack" {
  straight = "one straight leg, and didn’t tack."
  (mark, hard_story, hard_time, easy_time) = each(
    ((250, 180), "starting to the right, and tacked once.", "168 s", "171 s"),
    ((300, 200), straight, "179 s", "179 s"),
  )

  tab = open_hard_race(mark, 0, [])
  expect run_race(tab).contains(hard_story) and readings(tab)[3] == hard_time
  tab.click(races_hard)
  expect run_race(tab).contains(straight) and readings(tab)[3] == easy_time
}

test "racing hard, she stays on the chart where her longer side would run off it" {
  tab = open_hard_race((200, 400), 0, [])
  expect run_race(tab).contains("starting to the left, and tacked once.")
  expect her_trail(tab, 2) == [(0, 0), (-230, 139), (200, 400)] and readings(tab)[3] == "360 s"
  expect open_leg_tables(tab)[1..]
    == ["1 48° left 59° 0 s 122 s 122 s", "2 48° right 59° 10 s 228 s 360 s"]
}
