import test_tabs { css }
import ../driving { open_on_screen, run_race, set_race }
import ../reading { are_readable }
import ../rules/course { Mark, Spot }
import ../rules/places { Place }

fn is_clear(words: Layout) -> Bool {
  areas = words.areas()
  areas.all(area => is_on_the_sea(area) and areas.count(other => other.overlaps(area)) == 1)
}

test "wherever the mark is, no words meet before a race or after it, and no key hides the mark" {
  set_time_limit(120s)
  (start, strip) = (Vector {}, each(0..10))
  for across in -340 + strip..=340 by 10 {
    for upwind in 100..=440 {
      mark = Spot { across, upwind }.point()
      boats: List<(Vector, Vector?)> = [(start, none), (start, start), (start, mark), (mark, mark)]
      for (you, rival) in boats {
        words = arrange(mark, you, rival)
        expect is_clear(words)
        expect not [words.wind_key, words.clock].any(
          key => key.overlaps(Area.around(mark, 36.0, 36.0))
        )
      }
    }
  }
}

test "nor do they when the reader is stuck somewhere near the mark" {
  set_time_limit(120s)
  across = each(-17..=17) * 20
  for upwind in 100..=440 by 20 {
    for x in max(across - 200, -340)..=min(across + 200, 340) by 10 {
      for y in max(upwind - 120, 0)..=min(upwind + 120, 440) by 10 {
        mark = Spot { across, upwind }.point()
        expect is_clear(arrange(mark, Spot { across: x, upwind: y }.point(), mark))
      }
    }
  }
}

test "in the middle of any race, every name is on the chart" (mark: Mark, you: Spot, rival: Spot) {
  expect arrange(mark.point(), you.point(), rival.point()).areas().all(is_on_the_sea)
}

test "on a phone, the chart's words can be read with the mark in any corner" with test_tabs {
  set_time_limit(120s)
  (mark, turn) = each(
    ((-340, 440), (200, 100)),
    ((-250, 440), (220, 110)),
    ((-150, 440), (260, 130)),
    ((340, 440), (-200, 120)),
    ((180, 420), (-290, 170)),
    ((-340, 100), (-200, 0)),
    ((340, 100), (200, 0)),
    ((0, 100), (-100, 60)),
  )

  tab = open_on_screen("The race", (390, 800))

  // The two lines of the wind's key touch each other, but any other words on it would be found.
  words = ".stage text:not(.trade-wind text)"
  for turns in [List<Place>(), [turn]] {
    set_race(tab, mark, 10, turns)
    expect are_readable(tab, words)
    run_race(tab)
    expect tab.texts(css(".name")) == ["Iracema", "you"] and are_readable(tab, words)
  }
}
