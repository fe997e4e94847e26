import test_tabs { css, wait }
import ./driving {
  click_place, open_chapter, open_course, open_hard_race, races_hard, run_race, set_current,
  start_race,
}
import ./reading { boat_place, readings }
import ./rules/places { Place }

with test_tabs

test "a race says that it's on, and can be raced again from the start" {
  tab = open_course([(330, 200)])
  start_race(tab)
  expect tab.texts(css(".callout")) == ["You’re racing!"]
  tab.click("Skip to the end")
  expect tab.texts(css(".tools .primary")) == ["Race again"] and readings(tab)[3] == "371 s"

  tab.click("Race again")
  expect tab.texts(css(".clock")) == ["0 s"] and readings(tab)[3] == "?"
  expect boat_place(tab, "plain") == (0, 0) and boat_place(tab, "felt") == (0, 0)
  wait(15s)
  expect tab.texts(css(".callout strong")) == ["You win by 11 seconds!"]
}

test "a double click doesn't skip the race" {
  tab = open_chapter("The race")
  tab.double_click(css(".tools .primary"))
  expect tab.is_visible("Skip to the end")
}

test "a race goes on while another chapter is open" {
  tab = open_course([(330, 200)])
  start_race(tab)
  tab.click("The felt wind")
  wait(16s)
  tab.click("The race")
  expect tab.texts(css(".clock")) == ["371 s"]
  expect tab.texts(css(".callout strong")) == ["You win by 11 seconds!"]
}

test "the clock stops on the slower boat's finish time, with both boats at the mark" {
  busy: List<Place> = [(66, 40), (-66, 120), (66, 200), (-66, 280), (66, 360)]
  (turns, last_shown) = each((busy, "400 s"), ([(330, 200)], "371 s"))
  tab = open_course(turns)
  run_race(tab)
  expect tab.texts(css(".clock")) == [last_shown]
  for ink in ["plain", "felt"] { expect boat_place(tab, ink) == (0, 400) }
}

test "a boat gets no further than a leg that's too close" {
  tab = open_course([(165, 100)])
  run_race(tab)
  expect tab.is_visible("You got stuck on leg 2, too close to the wind.")
  expect boat_place(tab, "plain") == (165, 100)
}

test "changing the course calls off the race, and takes down its result" {
  tab = open_course([(330, 200)])
  start_race(tab)
  wait(2s)
  click_place(tab, (-100, 380))
  expect tab.is_visible("Start the race") and tab.count(css(".clock")) == 0
  run_race(tab)
  expect tab.count(css(".result")) == 1
  tab.click("Undo")
  expect tab.count(css(".result")) == 0
}

test "touching a turn without moving it leaves the result up" {
  tab = open_course([(330, 200)])
  run_race(tab)
  click_place(tab, (330, 200))
  expect tab.count(css(".result")) == 1
}

test "moving the mark calls off the race, and a click on it doesn't" {
  tab = open_course([(330, 200)])
  start_race(tab)
  click_place(tab, (6, 392))
  expect tab.is_visible("Skip to the end")
  tab.press_in("The mark", "left")
  expect tab.is_visible("Start the race") and tab.count(css(".clock")) == 0
  run_race(tab)
  tab.click("Usual race")
  expect tab.count(css(".result")) == 0 and tab.is_disabled("Usual race")
}

test "changing the current calls off the race" {
  tab = open_course([(330, 200)])
  start_race(tab)
  set_current(tab, "-0.1")
  expect tab.is_visible("Start the race") and tab.count(css(".clock")) == 0
}

test "the switch calls off a race that's still running" {
  tab = open_hard_race((0, 400), 0, [(330, 200)])
  for _ in 0..2 {
    tab.click("Start the race")
    expect tab.count(css(".clock")) == 1
    tab.click(races_hard)
    expect tab.is_visible("Start the race") and tab.count(css(".clock")) == 0
  }
}
