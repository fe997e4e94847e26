import test_tabs { css }
import ../driving { drag_place, open_chapter, open_course, set_current }
import ../reading { place_of, turn_places }

with test_tabs

test "the turn that's removed is the one that was last touched" {
  tab = open_course([(-170, 300), (170, 100)])
  tab.click("Remove turn")
  expect place_of(tab, ".turn") == (-170, 300) and tab.is_disabled("Remove turn")
}

test "Add turn goes on from the last turn, even if that's been dragged below another" {
  tab = open_course([(330, 200)])
  drag_place(tab, (-100, 300), (-20, 60))
  tab.click("Add turn")
  expect place_of(tab, "#turn-0") == (330, 200) and place_of(tab, "#turn-2") == (200, 170)
}

test "the third added turn stops level with the mark" {
  tab = open_chapter("The race")
  for _ in 0..4 { tab.click("Add turn") }
  expect turn_places(tab) == [(200, 100), (-200, 300), (200, 400), (-200, 400)]
  expect tab.has_text(css(".callout"), "Every leg can be sailed")
}

test "twelve added turns stay level with a near mark, and can be sailed in the strongest current" {
  tab = open_chapter("The race")
  drag_place(tab, (0, 400), (0, 30))
  set_current(tab, "1")
  for _ in 0..12 { tab.click("Add turn") }
  for turn in 0..12 { expect place_of(tab, "#turn-{turn}").1 <= 100 }
  expect place_of(tab, ".mark") == (0, 100)
  expect tab.count(css(".leg")) == 13 and tab.count(css(".too-close")) == 0
}
