import json
import test_tabs { BrowserTab, css, open_tab, role }
import ./driving { open_chapter, races_hard, run_race, set_race, set_sliders, slide }
import ./reading { place_of, readings }
import ./rules/goals { Chapter }
import ./rules/notes { Notes }

test "starting over asks first, and then erases all that the reader made" with test_tabs {
  tab = open_chapter("The race")
  set_race(tab, (200, 300), 5, [])
  tab.click("Add turn")
  tab.click(races_hard)
  tab.click("Speed diagram")
  slide(tab, "Heading", 48)
  tab.click("Start over for the next sailor")
  tab.click("Cancel")
  expect tab.count(css(".point")) == 1 and tab.count(css(".done")) == 1
  tab.click("Start over for the next sailor")
  tab.click("Erase")
  expect tab.is_visible("The sail only knows the wind it feels")
  tab.click("Speed diagram")
  expect tab.count(css(".point")) == 0 and tab.count(css(".done")) == 0
  tab.click("The race")
  expect tab.count(css(".turn")) == 0
  expect place_of(tab, ".mark") == (0, 400) and tab.is_disabled("Usual race")
  expect not tab.is_checked(races_hard)
}

fn start_over_in(tab: BrowserTab) {
  tab.click("Start over for the next sailor")
  tab.click("Erase")
}

// Opens each chapter in turn, since its goals are judged only while it shows.
fn count_ticks(tab: BrowserTab) -> Int {
  var ticks = tab.count(css(".done"))
  for chapter in Chapter.all {
    tab.click(role(:tab, chapter.title))
    ticks += tab.count(css(".done"))
  }

  ticks
}

test "starting over takes the tick for 6 knots, until 90° is tried again" with test_tabs {
  set_time_limit(120s)
  tab = open_chapter("Speed diagram")
  headings = each([48, 90][..], [90][..])
  for heading in headings { slide(tab, "Heading", heading) }
  expect tab.count(css(".done")) == headings.size
  start_over_in(if each(false, true) { open_tab("/") } else { tab })
  expect count_ticks(tab) == 0 and count_ticks(open_tab("/")) == 0
  tab.click("Speed diagram")
  slide(tab, "Heading", 90)
  expect tab.texts(css(".done span")) == ["Find a heading that passes 6 knots."]
}

// Earns ticks in every chapter, and leaves each with controls that still meet a goal.
fn leave_goals_met() -> BrowserTab {
  tab = open_chapter("The felt wind")
  slide(tab, "Heading", 0)
  tab.click("Drive and slip")
  for (label, amount) in [("Centerboard", 100), ("Sail", 30)] { slide(tab, label, amount) }
  tab.click("Speed diagram")
  for heading in [48, 90] { slide(tab, "Heading", heading) }
  tab.click("The race")
  set_race(tab, (0, 400), 0, [(330, 200)])
  run_race(tab)
  tab
}

test "whichever chapter shows, and whichever tab starts over, no tick comes back" with test_tabs {
  set_time_limit(120s)
  (showing, is_elsewhere) = (Chapter.all[each(0..4)], each(true, false))
  tab = leave_goals_met()
  tab.click(role(:tab, showing.title))
  expect tab.count(css(".done")) == 2
  start_over_in(if is_elsewhere { open_tab("/") } else { tab })
  expect count_ticks(tab) == 0
  expect tab.stored(:local, "jangada-notes") == json.encode(Notes {})
}

test "a tab that slept while another started over brings back no tick either" with test_tabs {
  set_time_limit(120s)
  tab = leave_goals_met()
  tab.click("Speed diagram")
  for key in ["jangada-notes", "jangada-course"] { tab.store(:local, key, "\{}", is_heard: false) }
  slide(tab, "Heading", 30)
  expect count_ticks(tab) == 0
}

test "once another tab has started over, a cleared diagram can't be brought back" with test_tabs {
  tab = open_chapter("Speed diagram")
  slide(tab, "Heading", 48)
  tab.click(css("summary"))
  tab.click("Clear the diagram")
  expect tab.is_visible("Bring it back")
  start_over_in(open_tab("/"))
  test_tabs.wait(1s)
  expect not tab.is_visible("Bring it back")
}

test "another tab's work, or its clearing the diagram, leaves the controls alone" with test_tabs {
  (tab, other) = (open_chapter("Speed diagram"), open_chapter("Speed diagram"))
  slide(tab, "Heading", 90)
  slide(other, "Heading", 48)
  other.click(css("summary"))
  other.click("Clear the diagram")
  expect tab.value("Heading") == "90" and tab.count(css(".done")) == 2
}

test "starting over in another tab puts every chapter's controls back" with test_tabs {
  set_time_limit(120s)
  tab = open_chapter("The felt wind")
  slide(tab, "Heading", 0)
  tab.click("Drive and slip")
  set_sliders(tab, 90, 45, 100)
  tab.click("Speed diagram")
  set_sliders(tab, 90, 40, 50)
  tab.click("Show the model’s curve")
  expect tab.count(css(".model")) == 2 and not tab.is_checked("The crew trims the sail")

  start_over_in(open_tab("/"))
  tab.click("The felt wind")
  expect tab.texts(css(".slider b"))[0] == "65° right" and readings(tab)[1] == "17.8 kn"
  tab.click("Drive and slip")
  expect tab.texts(css(".slider b")) == ["68° right", "17° out", "10% down"]
  tab.click("Speed diagram")
  shown = tab.texts(css(".slider b"))
  expect shown[0] == "35° right" and shown[2] == "100% down"
  expect tab.is_checked("The crew trims the sail") and tab.count(css(".model")) == 0
}
