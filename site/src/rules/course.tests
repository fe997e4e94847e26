import ./places { Place, course_of }
import ./rival
import ./zigzags { Scatter, Turns }

fn legs_of(turns: [Place], current: Current = 0) -> List<Leg> {
  course_of(turns, current: current).legs(Survey())
}

test "one tack at the best angle takes two legs and one penalty" {
  // Each leg gains 200 m at 2.225 knots, or 1.1447 m/s, which takes 174.7 s.
  legs = legs_of([(330, 200)])
  expect legs.map(leg => (leg.heading, leg.seconds else 0)) == [(48, 175), (-48, 175)]
  expect timetable.finish(legs)?.total == 360
}

test "the steady zigzag holds the best heading all the way" {
  legs = rival.legs_to(usual_mark, 0, Survey())
  expect legs.map(leg => leg.heading) == [-48, 48, -48]
  expect timetable.finish(legs)?.total == 88 + 175 + 88 + 2 * 10
}

test "one tack beats the steady zigzag only near the best heading" {
  found = Survey()
  zigzag = timetable.finish(rival.legs_to(usual_mark, 0, found))
  var winners = List<Int>()
  for across in 0..=widest {
    legs = Course { turns: [Spot { across, upwind: 200 }] }.legs(found)
    if timetable.finish(legs) is some(mine) and zigzag is some(hers) and mine.total < hers.total {
      winners.push(legs[0].heading)
    }
  }

  expect winners.min() == 43 and winners.has(48)
}

test "the straight line to the mark can't be sailed" {
  expect legs_of([]).map(leg => leg.seconds) == [none]
}

test "a turn on top of another, the start or the mark changes nothing" {
  expect legs_of([(0, 0), (330, 200), (330, 200), (0, 400)]) == legs_of([(330, 200)])
}

test "a run straight downwind doesn't change sides" {
  legs = legs_of([(-100, 50), (-100, 20), (-330, 160)])
  expect legs.map(leg => leg.turn) == [:straight, :bend, :bend, :tack]
}

test "turning straight upwind costs the same from either side" {
  legs = legs_of([(each(300, -300), 50), (0, 100)])
  expect legs.map(leg => leg.turn) == [:straight, :tack, :bend]
}

test "in the usual race, no course beats the best angle with a single tack" (turns: Turns) {
  legs = Course { turns }.legs(Survey())
  expect legs.first()?.from == Vector {} and legs.last()?.to == usual_mark.point()
  if timetable.finish(legs) is some(times) { expect times.total >= 360 }
}

test "nor does a single tack anywhere else" {
  found = Survey()
  var times = List<Int>()
  for across in 0..=widest by 5 {
    for upwind in 0..=furthest by 5 {
      points = Course { turns: [Spot { across, upwind }] }.points()
      if timetable.finish(legs_through(points, 0, found)) is some(finish) {
        times.push(finish.total)
      }
    }
  }

  expect times.min() == 360
}

test "a course that can be sailed pays for every meter, and for every change of sides" (
  spots: Scatter,
) {
  (drawn, found) = (zigzags.sailable(spots), Survey())
  legs = drawn.legs(found)
  times = timetable.finish(legs) else panic("it can't be sailed")
  expect times.total >= 360

  // The tacks are counted from the drawing alone.
  across = [0] + drawn.turns.map(turn => Int(turn.across)) + [0]
  shifts = List.filled_by(across.size - 1, i => across[i + 1] - across[i]).filter(x => x != 0)
  var tacks = 0
  for i in 1..shifts.size {
    if shifts[i - 1] * shifts[i] < 0 { tacks += 1 }
  }

  expect legs.count(leg => leg.turn.seconds == 10) == tacks

  // A leg's time is just enough to cover it. A knot is 1852 meters an hour.
  for leg in legs {
    track = leg.to - leg.from
    knots = found.pace_along(track, 0)?.knots else panic("it has no pace")
    needed = (track.x * track.x + track.y * track.y).sqrt() / 1852.0 / knots * 3600.0
    expect leg.seconds is some(seconds) and F64(seconds - 1) < needed <= F64(seconds)
  }
}

test "a course and its mirror image take the same times" (spots: Scatter, current: Current) {
  (drawn, found) = (Course { ..zigzags.sailable(spots), current }, Survey())
  turns = drawn.turns.map(turn => Spot { ..turn, across: -turn.across })
  mirrored = Course { turns, current: -current }
  expect mirrored.legs(found).map(leg => (-leg.heading, leg.turn, leg.seconds))
    == drawn.legs(found).map(leg => (leg.heading, leg.turn, leg.seconds))
}

test "turns are added in order from the beach, until the course is full" {
  var drawn = Course {}
  expect drawn.add(Spot { across: 1, upwind: 300 }) == 0
  expect drawn.add(Spot { across: 2, upwind: 100 }) == 0
  expect drawn.add(Spot { across: 3, upwind: 200 }) == 1
  for count in 3..most_turns { expect drawn.add(Spot { across: 0, upwind: 400 }) == count }
  expect drawn.add(Spot { across: 0, upwind: 400 }) is none
}

test "the leg to an added tack can be sailed, whatever came before" (
  spots: Scatter,
  mark: Mark,
  current: Current,
) {
  var drawn = Course { turns: spots, mark, current }
  position = drawn.add_tack() else panic("it's full")
  points = drawn.points()
  expect Survey().pace_along(points[position + 1] - points[position], current) is not none
  expect drawn.turns[position].upwind <= mark.upwind
}

test "the steepest leg to an added tack can be sailed from anywhere, in every current" {
  (found, current) = (Survey(), each(-10..=10))
  for across in -widest..=widest {
    mark = Spot { across: 0, upwind: furthest }
    var drawn = Course { turns: [Spot { across, upwind: 1 }], mark, current }
    _ = drawn.add_tack()
    expect drawn.legs(found)[1].seconds is not none
  }
}

expect Spot.nearest(Vector { x: -999.0, y: 50.0 }) == Spot { across: -340, upwind: 0 }

test "a run straight downwind keeps its side, so leaving it for the other side is a tack" {
  side = each(1, -1)
  legs = legs_of([(side * 300, 150), (side * 300, 50), (0, 50)])
  expect legs[1].heading == side * 180 and legs[1].turn == :bend and legs[2].turn == :tack
}

test "a current narrows the track against it, and widens the track with it" {
  side = each(1, -1)
  legs = legs_of([(side * -305, 255)], current: side * 10)
  expect legs.map(leg => (side * leg.heading, leg.track(), leg.seconds else 0))
    == [(-48, 50, 223), (48, 65, 127)]
  expect timetable.finish(legs)?.total == 360
}

test "the leg that wins the usual race is too close when the current runs with it" {
  leg = legs_of([(330, 200)], current: 10)[0]
  expect leg.track() == 59 and leg.seconds is none
}

test "tacks go by the side that the bow points to, and not the side that the leg goes to" {
  side = each(1, -1)
  legs = legs_of([(side * 300, 120), (side * 310, 20), (0, 200)], current: side * 10)[..3]
  expect legs.map(leg => (side * leg.heading, leg.turn.seconds, leg.seconds else 0))
    == [(55, 0, 110), (-174, 10, 41), (-57, 2, 171)]
}

// The heading and the time of a leg that goes to the right, as they were before there was a
// current.
fn in_still_water(track: Vector, diagram: [(Int, Vector)]) -> (Int, Int)? {
  direction = vector.toward(track.bearing().abs(), 1.0)
  for i in reverse 1..diagram.size {
    (higher, lower) = (diagram[i - 1].1, diagram[i].1)
    if higher.cross(direction) < 0.0 { continue }
    nearer = if higher.cross(direction) < direction.cross(lower) { i - 1 } else { i }
    knots = higher.cross(lower) / direction.cross(lower - higher)
    seconds = (track.length() / (knots * (1852.0 / 3600.0))).ceil().to_int_clamped(1)
    return (diagram[nearer].0, seconds)
  }

  none
}

test "with no current, every leg that can be drawn has the heading and time that it always had" {
  set_time_limit(5m)
  found = Survey()
  diagram = found.runs.map(run => (Int(run.setting.heading), survey.velocity(run)))
  for across in -2 * widest..=2 * widest {
    for down in -furthest..=furthest {
      if across == 0 and down == 0 { continue }
      track = Vector { x: F64(across), y: F64(down) }
      leg = leg_between(Vector {}, track, none, 0, found)
      side = if across < 0 { -1 } else { 1 }
      expect leg.seconds.map(seconds => (side * leg.heading, Int(seconds)))
        == in_still_water(track, diagram)
    }
  }
}

test "in any race, mirroring the mark, the current and the turns changes no leg's time" (
  drawn: Course,
) {
  mirrored = Course {
    turns: drawn.turns.map(turn => Spot { ..turn, across: -turn.across }),
    mark: Spot { ..drawn.mark, across: -drawn.mark.across },
    current: -drawn.current,
  }

  (legs, mirrored_legs) = (drawn.legs(Survey()), mirrored.legs(Survey()))
  expect mirrored_legs.map(leg => leg.seconds) == legs.map(leg => leg.seconds)
  expect timetable.arrivals(mirrored_legs) == timetable.arrivals(legs)
}

test "in every current, a leg in any direction takes as long as its mirror image" {
  set_time_limit(120s)
  (found, current) = (Survey(), each(1..=10))
  for across in -2 * widest..=2 * widest by 17 {
    for down in -furthest..=furthest {
      if across == 0 and down == 0 { continue }
      leg = leg_between(Vector {}, Vector { x: F64(across), y: F64(down) }, 48, current, found)
      other = leg_between(Vector {}, Vector { x: F64(-across), y: F64(down) }, -48, -current, found)
      expect (-other.heading, other.turn, other.seconds) == (leg.heading, leg.turn, leg.seconds)
    }
  }
}
