import test_tabs { css, open_blank_tab, open_tab, role }
import ./reading { slide }

with test_tabs

test "the page says what it's about" {
  expect open_tab("/").texts(css("h1")) == ["Sailing Toward the Wind"]
}

test "every chapter fits a phone, with its table open" {
  tab = open_tab("/")
  tab.resize(360, 740)
  for item in Chapter.all {
    tab.click(role(:tab, item.title))
    if item == :diagram { slide(tab, "Heading", 50) }
    if item is :diagram | :race { tab.click(css("summary")) }
    expect not tab.overflows_horizontally(css("html, [role=tablist], .readings"))
  }
}

test "the diagram works when nothing can be saved" {
  tab = reading.open_chapter("Speed diagram")
  tab.set_storage_full(true)
  for heading in [40, 50] { slide(tab, "Heading", heading) }
  expect tab.count(css(".point")) == 2
}

test "notes with an impossible heading are set aside" {
  tab = open_blank_tab()
  tab.store(:local, "jangada-notes", `{"tried":[{"heading":999,"sheet":20,"board":100}]}`)
  tab.visit("/")
  tab.click("Speed diagram")
  expect tab.is_visible("There are no points yet. Try a heading.")
}

test "no chapter breaks under random use" {
  set_time_limit(120s)
  reading.open_chapter(Chapter.all[each(0..4)].title).run_random_steps(30)
}
