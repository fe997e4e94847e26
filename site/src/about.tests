import test_tabs { css }
import ./driving { open_chapter }

test "the page's words explain the track beside the heading" with test_tabs {
  words = open_chapter("The race").texts(css("footer p"))[2]
  expect words.contains("heading is where the bow points, and your track is where the boat really")
}

test "the notes say that the wind is measured from the moving water" with test_tabs {
  words = open_chapter("The race").texts(css("footer p"))[1]
  expect words.contains("14 knots. That’s measured from the moving water, so the first three")
}
