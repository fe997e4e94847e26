import ./vector { toward }

test "the quickest way upwind points well away from the wind" {
  expect 45 <= Survey().best.setting.heading <= 55
}

test "no length of sheet does better than the crew's trim" {
  set_time_limit(5m)
  board = each(0..=100)
  for heading in 0..=180 {
    trimmed = best_trim(heading, board)
    mirrored = Run { ..trimmed, setting: Setting { ..trimmed.setting, heading: -heading } }
    expect best_trim(-heading, board) == mirrored

    for sheet in 5..=90 {
      run = boat.settle(Setting { heading, sheet, board })
      expect merit(run) <= merit(trimmed)

      // This doesn't rest on the crew's own idea of merit.
      if heading <= 60 { expect run.upwind() <= trimmed.upwind() }
    }
  }
}

test "at 24° just one length of sheet goes ahead, and the survey starts with it" {
  sheets = List.filled_by(86, i => 5 + i)
  ahead =
    sheets.filter(sheet => boat.settle(Setting { heading: 24, sheet, board: 100 }).headway > 0.0)
  expect ahead == [9]

  runs = Survey().runs
  expect runs[0].setting.sheet == 9
  expect runs.map(run => Int(run.setting.heading)) == List.filled_by(157, i => 24 + i)
}

test "the crew would rather stop than creep ahead and lose more ground" {
  creeping = boat.settle(Setting { heading: 26, sheet: 9, board: 4 })
  trimmed = best_trim(26, 4)
  expect trimmed.headway < 0.0 < creeping.headway and trimmed.upwind() > creeping.upwind()
}

test "no heading or depth of board beats the model's best" {
  best = Trial.of(Survey().best)
  for heading in 30..=70 {
    for board in [0, 50, 90, 99, 100] {
      expect Trial.of(best_trim(-heading, board)).upwind <= best.upwind
    }
  }
}

test "a run's own track gives back its heading and its speed, on either side" {
  survey = Survey()
  for heading in [45, -45, 60, 90, -135, 180] {
    run = best_trim(heading, 100)
    pace = survey.pace_along(velocity(run), 0) else panic("it can't be sailed")
    expect pace.degrees_off_wind == heading.abs() and pace.knots.is_near(run.speed(), 1e-6)
  }
}

test "no track gains ground faster than the best angle, and the closest can't be sailed" {
  survey = Survey()
  for half_degrees in 0..=360 {
    bearing = F64(half_degrees) / 2.0
    speed = survey.pace_along(toward(bearing, 100.0), 0)?.knots
    expect (speed is none) == (bearing < survey.closest_tracks(0).right)
    knots = speed else continue
    expect 1.0 < knots < 7.0
    expect logbook.hundredths(-toward(bearing, knots).y) <= Trial.of(survey.best).upwind
  }
}

// The quickest heading that holds a track, and its speed, from every pair of neighboring headings
// on both sides. It works in the track's own frame, which isn't how the page does it.
fn quickest_of_all(survey: Survey, bearing: F64, tenths: Int) -> (Int, F64)? {
  (sin, cos) = (bearing.to_radians().sin(), bearing.to_radians().cos())
  var holding = List<(Int, F64)>()
  for side in [1, -1] {
    motions = survey.runs.map(run => {
      right = F64(side) * run.crosswind() + F64(tenths) / 10.0
      (right * sin + run.upwind() * cos, right * cos - run.upwind() * sin)
    })

    for i in 1..motions.size {
      ((along, astray), (next_along, next_astray)) = (motions[i - 1], motions[i])
      if astray * next_astray > 0.0 { continue }
      share = astray / (astray - next_astray)
      knots = along + share * (next_along - along)
      heading = survey.runs[if share < 0.5 { i - 1 } else { i }].setting.heading
      if knots > 0.0 { holding.push((side * heading, knots)) }
    }
  }

  holding.max_by(held => held.1)
}

test "in any current, a track gets the quickest of all the headings that hold it" {
  (survey, current) = (Survey(), each(-10..=10))
  for tenths_of_a_degree in -1800..1800 {
    bearing = (F64(tenths_of_a_degree) + 0.5) / 10.0
    track = toward(bearing, 100.0)
    (pace, quickest) =
      (survey.pace_along(track, current), quickest_of_all(survey, bearing, current))
    expect (pace is none) == (quickest is none)
    (heading, knots) = quickest else continue
    expect pace is some(held)
      and held.degrees_off_wind == heading.abs()
      and held.knots.is_near(knots, 1e-9)
    expect (survey.bow_side(track, current) < 0.0) == (heading < 0)
  }
}

test "in any current, the tracks that can't be sailed are just those in the dark water" {
  (survey, current) = (Survey(), each(-10..=10))
  edges = survey.closest_tracks(current)
  for tenths_of_a_degree in -1800..=1800 {
    bearing = F64(tenths_of_a_degree) / 10.0
    is_too_close = survey.pace_along(toward(bearing, 100.0), current) is none
    expect is_too_close == (-edges.left < bearing < edges.right)
  }
}
