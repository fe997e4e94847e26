import test_tabs { css }
import ../driving { open_chapter, slide }

with test_tabs

test "the table lists the runs, with the most progress first" {
  tab = open_chapter("Speed diagram")
  for heading in [90, 60, -48, 60] { slide(tab, "Heading", heading) }
  tab.click("Your best run on each heading (3)")
  expect tab.texts(css("tbody tr")) == [
    "48° left 2.23 kn 4.22 kn 0.80 kn 22° 100%",
    "60° right 1.93 kn 5.10 kn 0.72 kn 29° 100%",
    "90° right −0.48 kn 6.24 kn 0.48 kn 47° 100%",
  ]
}

test "a cleared diagram can be brought back, without losing newer points" {
  tab = open_chapter("Speed diagram")
  slide(tab, "Heading", 60)
  tab.click("Your best run on each heading (1)")
  tab.click("Clear the diagram")
  expect tab.count(css(".point")) == 0
  slide(tab, "Heading", 90)
  tab.click("Bring it back")
  expect tab.count(css(".point")) == 2
}
