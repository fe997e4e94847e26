import test_tabs { open_blank_tab, wait }
import ../reading { numbers }

test "the wavelets slide past the boat, unless the browser asks for reduced motion" with test_tabs {
  is_reduced = each(false, true)
  tab = open_blank_tab()
  tab.set_reduced_motion(is_reduced)
  tab.visit("/")
  tab.click("Drive and slip")
  before = ["x", "y"].map(axis => numbers(tab, "#waves", axis)[0])
  wait(1s)
  after = ["x", "y"].map(axis => numbers(tab, "#waves", axis)[0])

  // The boat is going to the right, so the water goes by to the left.
  expect if is_reduced { after == before } else { after[0] < before[0] }
}
