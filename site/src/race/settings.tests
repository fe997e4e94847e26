import test_tabs { css }
import ../driving { open_chapter, open_on_screen, races_hard, set_current }
import ../reading { slider }

with test_tabs

test "on a phone, the switch can be tapped, and is clear of the current and of the button" {
  tab = open_on_screen("The race", (390, 800), has_touch: true)
  set_current(tab, "1")
  tab.tap(races_hard)
  expect tab.is_checked(races_hard) and not tab.overflows_horizontally(css("html"))

  controls = tab.bounding_boxes(css(".setup label, .setup button"))
  expect controls.size == 3
  for control in controls {
    expect control.x >= 0.0 and control.x + control.width <= 390.0 and control.height >= 24.0
    expect controls.count(other => other.overlaps(control)) == 1
  }
}

test "the switch is the next stop after the current, and the space bar works it" {
  tab = open_chapter("The race")
  tab.focus(slider("Current"))
  tab.press("tab")
  for is_on in [true, false] {
    tab.press("space")
    expect tab.is_focused(races_hard) and tab.is_checked(races_hard) == is_on
  }
}
