import ./course { Course, Spot }

// Her heading, track and sailing time on each leg, and her finish time.
fn race_to(across: Int, upwind: Int, current: Current) -> (List<(Int, Int, Int)>, Int) {
  figures_of(legs_to(Spot { across, upwind }, current, Survey()))
}

fn race_hard_to(across: Int, upwind: Int, current: Current) -> (List<(Int, Int, Int)>, Int) {
  figures_of(legs_to(Spot { across, upwind }, current, Survey(), races_hard: true))
}

fn figures_of(legs: [Leg]) -> (List<(Int, Int, Int)>, Int) {
  total = timetable.finish(legs)?.total else panic("she's stuck")
  (legs.map(leg => (leg.heading, leg.track(), Int(leg.seconds else 0))), total)
}

test race_to {
  0, 400, 0     => ([(-48, 59, 88), (48, 59, 175), (-48, 59, 88)], 371)
  200, 400, 0   => ([(48, 59, 114), (-48, 59, 122), (48, 59, 114)], 370)
  0, 400, 10    => ([(-48, 50, 112), (48, 65, 128), (-48, 50, 112)], 372)
  0, 400, -10   => ([(48, 50, 112), (-48, 65, 128), (48, 50, 112)], 372)
  300, 200, 0   => ([(44, 56, 179)], 179)
  300, 200, 10  => ([(48, 65, 72), (-48, 50, 32), (48, 65, 72)], 196)
  300, 200, -10 => ([(53, 56, 180)], 180)
  300, 220, 0   => ([(48, 59, 88), (-48, 59, 17), (48, 59, 88)], 213)
}

test race_hard_to {
  0, 400, 0   => ([(-48, 59, 175), (48, 59, 175)], 360)
  0, 400, 10  => ([(-48, 50, 223), (48, 65, 128)], 361)
  0, 400, -10 => ([(48, 50, 223), (-48, 65, 128)], 361)
  100, 300, 0 => ([(48, 59, 158), (-48, 59, 105)], 273)
  250, 180, 0 => ([(48, 59, 145), (-48, 59, 13)], 168)
  300, 200, 0 => ([(44, 56, 179)], 179)
}

test "racing hard, she starts on her shorter side if the longer would take her out of the area" {
  // Her longer side ends 339.7 m to the right for the first mark, and 340.2 m for the second.
  expect race_hard_to(19, 400, 0) == ([(48, 59, 180), (-48, 59, 170)], 360)
  expect race_hard_to(20, 400, 0) == ([(-48, 59, 170), (48, 59, 180)], 360)
  expect race_hard_to(200, 400, 0) == ([(-48, 59, 122), (48, 59, 228)], 360)
}

test "racing hard, she still tacks twice if either side would take her out of the area" {
  // One tack would be 339.2 m to the side for the first mark, and 340.1 m for the second.
  expect race_hard_to(0, 411, 0).0.size == 2
  expect race_hard_to(0, 412, 0).0.size == 3 and race_hard_to(0, 412, 0) == race_to(0, 412, 0)
}

test "she starts on the side where she must sail for longer, even if the mark is on the other" {
  // In her 349 s, the current alone carries her 180 m to the right.
  expect race_to(170, 400, 10).0[0].0 == -48 and race_to(190, 400, 10).0[0].0 == 48
}

test "she sails straight when that's level with her zigzag, and not when it's a second slower" {
  model = Survey()
  var ties = 0, near_misses = 0
  for upwind in 100..=250 {
    for across in 130..=340 {
      mark = Spot { across, upwind }
      longer = longer_side(survey.velocity(model.best), mark, 0) else continue
      corners = steady_zigzag(longer, mark)
      zigzag = timetable.finish(course.legs_through(corners, 0, model))?.total else panic("stuck")
      straight = timetable.finish(Course { mark }.legs(model))?.total else continue
      expect legs_to(mark, 0, model).size == if straight <= zigzag { 1 } else { 3 }
      if straight == zigzag { ties += 1 }
      if straight == zigzag + 1 { near_misses += 1 }
    }
  }

  expect ties > 0 and near_misses > 0
}

// How long she must hold 48° on each side to reach the mark, if she can. It's solved from her two
// velocities over the ground, which isn't how the page does it.
fn seconds_left_and_right(mark: Spot, current: Current, model: Survey) -> (F64, F64)? {
  (crosswind, upwind) = (model.best.crosswind(), model.best.upwind())
  (left, right) = (F64(current) / 10.0 - crosswind, F64(current) / 10.0 + crosswind)
  (across, in_all) =
    (F64(mark.across) * 3600.0 / 1852.0, F64(mark.upwind) * 3600.0 / 1852.0 / upwind)
  on_left = (right * in_all - across) / (right - left)
  on_right = (across - left * in_all) / (right - left)
  if on_left > 0.0 and on_right > 0.0 { (on_left, on_right) } else { none }
}

// The heading and the sailing time of each leg that she should sail, from the words of her rules.
fn expected_legs(
  mark: Spot,
  current: Current,
  model: Survey,
  races_hard: Bool = false,
) -> List<(Int, Int)> {
  direct = Course { mark, current }.legs(model)
  (on_left, on_right) = seconds_left_and_right(mark, current, model) else return summary(direct)
  (first, longer, shorter) = if on_left >= on_right {
    (-48, on_left, on_right)
  } else {
    (48, on_right, on_left)
  }

  stretches: List<(Int, F64)> = if races_hard and has_room(first, longer, current, model) {
    [(first, longer), (-first, shorter)]
  } else if races_hard and has_room(-first, shorter, current, model) {
    [(-first, shorter), (first, longer)]
  } else {
    [(first, longer / 2.0), (-first, shorter), (first, longer / 2.0)]
  }

  zigzag = stretches.map(((heading, seconds)) => (heading, seconds.ceil().to_int_clamped()))
  total = zigzag.sum(leg => leg.1) + 10 * (zigzag.size - 1)
  if direct[0].seconds is some(seconds) and seconds <= total { summary(direct) } else { zigzag }
}

// Whether she can hold a heading from the start for this long, and stay within 340 m of the middle.
fn has_room(heading: Int, seconds: F64, current: Current, model: Survey) -> Bool {
  knots = F64(current) / 10.0 + F64(heading / 48) * model.best.crosswind()
  (knots * seconds * 1852.0 / 3600.0).abs() <= 340.0
}

fn summary(legs: [Leg]) -> List<(Int, Int)> {
  legs.map(leg => (leg.heading, Int(leg.seconds else panic("she's stuck"))))
}

test "in every race, she sails by her rules, inside the area, and as fast as in its mirror image" {
  set_time_limit(10m)
  (model, current) = (Survey(), each(-10..=10))
  for across in 0..=340 {
    for upwind in 100..=440 {
      legs = legs_to(Spot { across, upwind }, current, model)
      mirrored = legs_to(Spot { across: -across, upwind }, -current, model)
      expect timetable.finish(legs) is not none
      expect summary(legs) == expected_legs(Spot { across, upwind }, current, model)
      expect timetable.finish(mirrored) == timetable.finish(legs)
      for leg in legs + mirrored { expect leg.to.x.abs() <= 340.0 and -440.0 <= leg.to.y <= 0.0 }

      // A zigzag holds the best heading, and its middle leg is all of the shorter side.
      if legs.size == 1 { continue }
      first = legs[0].heading
      expect first.abs() == 48 and legs.map(leg => leg.heading) == [first, -first, first]
      expect legs[0].seconds == legs[2].seconds
        and legs[1].to.y - legs[1].from.y >= 2.0 * legs[0].to.y
    }
  }
}

test "in every hard race, she sails by her rules, inside the area, and as fast as in its mirror" {
  set_time_limit(10m)
  (model, current) = (Survey(), each(-10..=10))
  for across in 0..=340 {
    for upwind in 100..=440 {
      legs = legs_to(Spot { across, upwind }, current, model, races_hard: true)
      mirrored = legs_to(Spot { across: -across, upwind }, -current, model, races_hard: true)
      expect summary(legs)
        == expected_legs(Spot { across, upwind }, current, model, races_hard: true)
      expect timetable.finish(mirrored) == timetable.finish(legs)
      for leg in legs + mirrored { expect leg.to.x.abs() <= 340.0 and -440.0 <= leg.to.y <= 0.0 }

      // She starts left in a race that's its own mirror image.
      if across == 0 and current == 0 { continue }
      expect summary(mirrored) == summary(legs).map(((heading, seconds)) => (-heading, seconds))
    }
  }
}
