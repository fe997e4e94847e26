import test_tabs { css }
import ../driving { open_chapter, open_on_screen, run_race, set_race }
import ../reading { are_readable }
import ../rules/course { Course }
import ../rules/places { Place, course_of }
import ../rules/survey { Survey }

// The chart before a race, and once both boats have gone as far as they can.
fn layouts_for(legs: [Leg]) -> List<Layout> {
  mark = legs[legs.size - 1].to
  you = legs.first_where(leg => leg.seconds is none)?.from else mark
  [layout.arrange(mark, Vector {}, none), layout.arrange(mark, you, mark)]
}

test "on a phone, the labels can be read before a race and after it" with test_tabs {
  set_time_limit(120s)
  (turns, labels) = each(
    (List<Place>(), 1),
    ([(330, 200)], 2),
    ([(-238, 200)], 2),
    ([(165, 100), (-165, 300)], 3),
    ([(-340, 0), (-340, 440), (340, 440), (340, 0)], 5),
    ([(66, 40), (-66, 120), (66, 200), (-66, 280), (66, 360)], 4),
  )

  tab = open_on_screen("The race", (390, 800))
  set_race(tab, (0, 400), 0, turns)
  expect tab.count(css(".leg-label")) == labels and are_readable(tab, ".leg-label")
  run_race(tab)
  expect tab.count(css(".leg-label")) == labels and are_readable(tab, ".leg-label")
}

test "on any course, the labels stay on the chart and off each other" (drawn: Course) {
  legs = drawn.legs(Survey())
  for words in layouts_for(legs) {
    labels = place_labels(legs, words)
    for label in labels {
      expect -360.0 < label.area.left and label.area.right < 360.0
      expect -490.0 < label.area.top and label.area.bottom < 110.0
      expect labels.count(other => other.area.overlaps(label.area)) == 1
      expect not words.areas().any(area => area.overlaps(label.area))
    }
  }
}

fn is_fully_labeled(legs: [Leg]) -> Bool {
  long_legs = legs.count(leg => (leg.to - leg.from).length() >= 110.0)
  layouts_for(legs).all(words => place_labels(legs, words).size == long_legs)
}

test "with one tack or two, every long leg of a course that can be sailed has room for its label" {
  model = Survey()
  first = each(-17..=17) * 20
  for low in 0..=440 by 40 {
    for second in -340..=340 by 40 {
      for high in 0..=440 by 40 {
        for drawn in [course_of([(first, low)]), course_of([(first, low), (second, high)])] {
          legs = drawn.legs(model)
          if legs.all(leg => leg.seconds is not none) { expect is_fully_labeled(legs) }
        }
      }
    }
  }
}

test "after a race every label says that it's the reader's, until her trail is gone"
    with test_tabs {
  tab = open_chapter("The race")
  set_race(tab, (0, 400), 0, [(165, 100)])
  run_race(tab)
  expect tab.texts(css(".leg-label"))
    == ["you: heading 48° track 59° · 88 s", "you: too close track 29°"]
  tab.press_in("Turn 1", "shift+right")
  expect tab.texts(css(".leg-label")) == ["heading 48° track 59° · 88 s", "too close track 29°"]
}
