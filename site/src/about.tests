import test_tabs { BrowserTab, css, open_tab, role }
import ./reading { open_chapter, slide }
import ./rules/goals { Chapter }

test "starting over asks first, and then erases all that the reader made" with test_tabs {
  tab = open_chapter("The race")
  reading.set_race(tab, (200, 300), 5, [])
  tab.click("Add turn")
  tab.click(reading.races_hard)
  tab.click("Speed diagram")
  slide(tab, "Heading", 48)
  tab.click("Start over for the next sailor")
  tab.click("Cancel")
  expect tab.count(css(".point")) == 1 and tab.count(css(".done")) == 1
  tab.click("Start over for the next sailor")
  tab.click("Erase")
  expect tab.is_visible("The sail only knows the wind it feels")
  tab.click("Speed diagram")
  expect tab.count(css(".point")) == 0 and tab.count(css(".done")) == 0
  tab.click("The race")
  expect tab.count(css(".turn")) == 0
  expect reading.center(tab, ".mark") == (0, -400) and tab.is_disabled("Usual race")
  expect not tab.is_checked(reading.races_hard)
}

test "the page's words explain the track beside the heading" with test_tabs {
  words = open_chapter("The race").texts(css("footer p"))[2]
  expect words.contains("heading is where the bow points, and your track is where the boat really")
}

test "the notes say that the wind is measured from the moving water" with test_tabs {
  words = open_chapter("The race").texts(css("footer p"))[1]
  expect words.contains("14 knots. That’s measured from the moving water, so the first three")
}

fn start_over_in(tab: BrowserTab) {
  tab.click("Start over for the next sailor")
  tab.click("Erase")
}

// Opens each chapter in turn, since its goals are judged only while it shows.
fn count_ticks(tab: BrowserTab) -> Int {
  var ticks = tab.count(css(".done"))
  for chapter in Chapter.all {
    tab.click(role(:tab, chapter.title))
    ticks += tab.count(css(".done"))
  }

  ticks
}

test "starting over takes the tick for 6 knots, until 90° is tried again" with test_tabs {
  set_time_limit(120s)
  tab = open_chapter("Speed diagram")
  for heading in [48, 90] { slide(tab, "Heading", heading) }
  expect tab.count(css(".done")) == 2
  start_over_in(if each(false, true) { open_tab("/") } else { tab })
  expect count_ticks(tab) == 0 and count_ticks(open_tab("/")) == 0
  tab.click("Speed diagram")
  slide(tab, "Heading", 90)
  expect tab.texts(css(".done span")) == ["Find a heading that passes 6 knots."]
}
