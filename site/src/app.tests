import test_tabs { BrowserTab, css, open_blank_tab, open_tab, role }
import ./driving { open_chapter, open_on_screen, slide }
import ./reading { saved }

with test_tabs

test "the page says what it's about" {
  expect open_tab("/").texts(css("h1")) == ["Sailing Toward the Wind"]
}

test "the banner doesn't say to point away from the mark, since one straight leg can be quickest" {
  expect open_tab("/").texts(css(".banner p"))[0].ends_with("points well away from the wind")
}

test "every chapter fits a phone, with its table open" {
  tab = open_on_screen("The felt wind", (360, 740))
  for item in Chapter.all {
    tab.click(role(:tab, item.title))
    if item == :diagram { slide(tab, "Heading", 50) }
    if item is :diagram | :race { tab.click(css("summary")) }
    expect not tab.overflows_horizontally(css("html, [role=tablist], .readings"))
  }
}

test "the diagram works when nothing can be saved" {
  tab = open_chapter("Speed diagram")
  tab.set_storage_full(true)
  for heading in [40, 50] { slide(tab, "Heading", heading) }
  expect tab.count(css(".point")) == 2
}

test "notes with an impossible heading are set aside" {
  tab = open_blank_tab()
  tab.store(:local, "jangada-notes", `{"tried":[{"heading":999,"sheet":20,"board":100}]}`)
  tab.visit("/")
  tab.click("Speed diagram")
  expect tab.is_visible("There are no points yet. Try a heading.")
}

test "no chapter breaks under random use" {
  set_time_limit(120s)
  open_chapter(Chapter.all[each(0..4)].title).run_random_steps(30)
}

test "in every chapter, a drag that's cut short saves just what letting go would" {
  set_time_limit(120s)
  (title, x, y) = each(
    ("Drive and slip", 222.0, -90.0),
    ("Speed diagram", 43.0, -61.0),
    ("The race", 20.0, -100.0),
  )

  var kept = List<List<Text>>()
  for ending in ["lift", "cancel", "leave"] {
    tab = open_tab("/", browser: ending)
    tab.click(role(:tab, title))
    tab.finger_down(css(".stage"), x, y)
    tab.finger_move(css(".stage"), 200.0, -150.0)
    if ending == "leave" { tab.press_in(role(:tab, title), "left") }
    if ending == "cancel" { tab.cancel_touch() } else { tab.finger_up() }
    kept.push(saved(tab))
  }

  expect kept[0].size == 1 and kept[1] == kept[0] and kept[2] == kept[0]
}

// The numeral on each chapter's tab, which is blank where a tick has replaced it.
fn numerals(tab: BrowserTab) -> List<Text> { tab.texts(css(".numeral")) }

test "a chapter's tab is ticked, and its Next button stands out, once all its goals are met" {
  tab = open_chapter("The felt wind")
  slide(tab, "Heading", 0)
  expect tab.count(css(".done")) == 2 and numerals(tab) == ["1", "2", "3", "4"]
  expect tab.count(css(".numeral svg")) == 0 and tab.count(css(".coach .primary")) == 0

  slide(tab, "Heading", 180)
  slide(tab, "Boat’s speed", 8)
  expect numerals(tab) == ["", "2", "3", "4"] and tab.count(css(".numeral svg")) == 1
  expect tab.texts(css(".coach .primary")) == ["Next: Drive and slip"]
  tab.click("The race")
  expect tab.count(css(".coach button")) == 0
}
