import ./vector { toward }

test "the quickest way upwind points well away from the wind" {
  expect 45 <= Survey().best.setting.heading <= 55
}

test "no length of sheet does better than the crew's trim" {
  (heading, board) = (each(6..=36) * 5, each(0, 50, 100))
  trimmed = merit(best_trim(heading, board))
  for sheet in 5..=90 {
    expect merit(boat.settle(Setting { heading, sheet, board })) <= trimmed
  }
}

test "no heading or depth of board beats the model's best" {
  best = Trial.of(Survey().best)
  for heading in 30..=70 {
    for board in [0, 50, 90, 99, 100] {
      expect Trial.of(best_trim(-heading, board)).upwind <= best.upwind
    }
  }
}

test "a run's own track gives back its heading and its speed, on either side" {
  survey = Survey()
  for heading in [45, -45, 60, 90, -135, 180] {
    run = best_trim(heading, 100)
    pace = survey.pace_along(velocity(run)) else panic("it can't be sailed")
    expect pace.degrees_off_wind == heading.abs() and pace.knots.is_near(run.speed(), 1e-6)
  }
}

test "no track gains ground faster than the best angle, and the closest can't be sailed" {
  survey = Survey()
  for half_degrees in 0..=360 {
    bearing = F64(half_degrees) / 2.0
    speed = survey.pace_along(toward(bearing, 100.0))?.knots
    expect (speed is none) == (bearing < survey.closest_track())
    knots = speed else continue
    expect 1.0 < knots < 7.0
    expect logbook.hundredths(-toward(bearing, knots).y) <= Trial.of(survey.best).upwind
  }
}
