import ./boat { Heading }

fn trial(heading: Heading, headway: F64, slip: F64) -> Trial {
  Trial.of(Run { setting: Setting { heading, sheet: 20, board: 100 }, headway, slip })
}

fn logbook_of(trials: [Trial]) -> Logbook {
  var logbook = Logbook()
  for tested in trials { logbook.record(tested) }
  logbook
}

test "the recommendation counts the slip" {
  // Without slip, 45° would gain 3.54 knots, and 60° only 3.00.
  (slipping, gripping) = (trial(45, 5.0, 2.0), trial(-60, 6.0, 0.5))
  expect slipping.upwind == 212 and gripping.upwind == 257
  expect logbook_of([slipping, gripping, trial(90, 7.0, 0.1)]).recommended() == gripping
}

test "nothing is recommended until a heading gains ground" {
  expect Logbook().recommended() is none
  expect logbook_of([trial(0, -2.0, 0.0), trial(90, 7.0, 0.0)]).recommended() is none
}

test "a tie goes to the faster boat, and then to the earlier trial" {
  expect logbook_of([trial(0, 2.0, 0.0), trial(60, 4.0, 0.0)]).recommended() == trial(60, 4.0, 0.0)
  (right, left) = (trial(50, 4.0, 0.5), trial(-50, 4.0, 0.5))
  expect logbook_of([right, left]).recommended() == right
}

test "a heading keeps its best run, in whichever order they came" {
  (good, bad) = (trial(50, 4.0, 0.5), trial(50, 4.5, 2.0))
  expect logbook_of([good, bad]).by_heading() == [good]
  expect logbook_of([bad, good]).by_heading() == [good]
}

test "downwind, the faster run is kept, though it loses more ground" {
  (fast, slow) = (trial(150, 5.0, 0.0), trial(150, 2.0, 0.0))
  expect logbook_of([slow, fast, slow]).by_heading() == [fast]
}
