// A zigzag from the beach to the mark. Distances are in meters, and the start is at the origin.
import json { Json }
import ./current { Current }
import ./survey { Survey }
import ./timetable { Leg }
import ./vector { Vector }

pub const usual_mark = Spot { across: 0, upwind: 400 }
const start = Spot { across: 0, upwind: 0 }
pub const most_turns = 12

const widest = 340
const furthest = 440
const nearest_mark = 100
const meters_a_second_per_knot = 1852.0 / 3600.0

type Across = Int where -widest <= it <= widest
type Upwind = Int where 0 <= it <= furthest

// A place in the racing area.
pub data Spot { across: Across, upwind: Upwind }
pub Spot is Json

pub fn Spot.nearest(point: Vector) -> Spot {
  Spot {
    across: point.x.round().to_int_clamped(-widest, widest),
    upwind: (-point.y).round().to_int_clamped(0, furthest),
  }
}

pub fn Spot.point(self) -> Vector { Vector { x: F64(@across), y: F64(-@upwind) } }

pub fn is_in_the_area(point: Vector) -> Bool {
  claim result == (-340.0 <= point.x <= 340.0 and -440.0 <= point.y <= 0.0)

  point.x.abs() <= F64(widest) and F64(-furthest) <= point.y <= 0.0
}

pub type Mark = Spot where it.upwind >= nearest_mark

pub fn mark_nearest(point: Vector) -> Mark {
  spot = Spot.nearest(point)
  Spot { ..spot, upwind: max(spot.upwind, nearest_mark) }
}

// What an older course was saved without is as it is in the usual race.
pub data Course {
  turns: List<Spot> = [],
  mark: Mark = usual_mark,
  current: Current = 0,
  rival_races_hard: Bool = false,
} where turns.size <= most_turns

pub Course is Json

pub fn Course.is_usual_race(self) -> Bool {
  @mark == usual_mark and @current == 0 and not @rival_races_hard
}

// Puts a turn before the first one that's further upwind, and returns its position. It's none if
// the course is full.
pub fn Course.add(edit self, spot: Spot) -> Int? {
  if @turns.size >= most_turns { return none }
  position = @turns.find_where(turn => turn.upwind > spot.upwind) else @turns.size
  @turns.insert(position, spot)
  position
}

// Adds a last turn on the far side from the one before, at an angle that can be sailed in any
// current, and returns its position. It's none if the course is full.
pub fn Course.add_tack(edit self) -> Int? {
  claim (result is none) == (old @turns.size == most_turns)
  claim if result is some(position) {
    position == @turns.size - 1 and @turns[..position] == old @turns
  } else {
    @turns == old @turns
  }

  claim self == Course { ..old self, turns: @turns }

  // The turn never overshoots the mark. Its leg crosses at least 200 m, and gains at most a meter
  // for every two, give or take the rounding.
  spec before = (old @turns).last() else start
  claim if result is some(position) {
    spec crossing = (@turns[position].across - before.across).abs()
    @turns[position].upwind <= @mark.upwind
      and crossing >= 200
      and 2 * (@turns[position].upwind - before.upwind) <= crossing + 1
  }

  if @turns.size >= most_turns { return none }
  last = @turns.last() else start
  across = if last.across > 0 { -200 } else { 200 }
  gain = (across - last.across).abs().ceil_div(2)
  @turns.push(Spot { across, upwind: min(last.upwind + gain, @mark.upwind) })
  @turns.size - 1
}

pub fn Course.points(self) -> List<Vector> {
  [Vector {}] + @turns.map(turn => turn.point()) + [@mark.point()]
}

pub fn Course.legs(self, survey: Survey) -> List<Leg> {
  // There's a leg for each move from the start, through every turn in order, to the mark.
  claim ends_of(result) == moves([Vector {}] + @turns.map(turn => turn.point()) + [@mark.point()])
  claim is_charged_for_each_turn(result)
  claim every leg in result { follows_its_track(leg, @current, survey) }

  // The boat never jumps, stops short or misses a turn.
  claim result.first()?.from == Vector {} and result.last()?.to == @mark.point()
  claim every i in 1..result.size { result[i].from == result[i - 1].to }
  claim every turn in @turns {
    turn.point() == Vector {} or any leg in result { leg.to == turn.point() }
  }

  legs_through(@points(), @current, survey)
}

// The reader's legs, with their headings, turns and times, don't depend on how the rival races.
pub proof fn switch_changes_no_leg(drawn: Course, rival_races_hard: Bool, survey: Survey) {
  claim identical(Course { ..drawn, rival_races_hard }.legs(survey), drawn.legs(survey))
}

spec fn ends_of(legs: [Leg]) -> [(Vector, Vector)] { legs.map(leg => (leg.from, leg.to)) }

// Each point with the next, unless they're in the same place.
spec fn moves(points: [Vector]) -> [(Vector, Vector)] {
  if points.size < 2 { return [] }
  (from, to) = (points[points.size - 2], points[points.size - 1])
  moves(points[..points.size - 1]) + if from == to { [] } else { [(from, to)] }
}

// The boat starts on its first heading, and pays for the turn onto each later one.
pub spec fn is_charged_for_each_turn(legs: [Leg]) -> Bool {
  every i, leg in legs {
    leg.turn
      == if i == 0 { :straight } else { timetable.turn_between(legs[i - 1].heading, leg.heading) }
  }
}

// A leg has the side, the heading and the time that its own track takes in this current.
pub spec fn follows_its_track(leg: Leg, current: Current, survey: Survey) -> Bool {
  track = leg.to - leg.from
  side = survey.bow_side(track, current)
  if (side < 0.0 and leg.heading > 0) or (side > 0.0 and leg.heading < 0) { return false }
  pace = survey.pace_along(track, current) else return leg.seconds is none
  leg.heading.abs() == pace.degrees_off_wind and leg.seconds == seconds_for(track, pace.knots)
}

// Times each leg, rounding up to a whole second. Two points in the same place make no leg.
pub fn legs_through(points: [Vector], current: Current, survey: Survey) -> List<Leg> {
  require not points.is_empty(), points.all(point => point.is_finite())

  claim identical(ends_of(result), moves(points))
  claim is_charged_for_each_turn(result)
  claim every leg in result { follows_its_track(leg, current, survey) }
  claim every i in 1..result.size { result[i].from == result[i - 1].to }
  claim if result.is_empty() {
    points.first() == points.last()
  } else {
    result.first()?.from == points.first() and result.last()?.to == points.last()
  }

  claim every leg in result { points.has(leg.to) }
  claim every point in points {
    point == points[0] or any leg in result { leg.to == point }
  }

  var legs = List<Leg>()
  for i in 1..points.size {
    // The legs so far make the moves so far, and end where the next one starts.
    invariant identical(ends_of(legs), moves(points[..i]))
    invariant (legs.last()?.to else points[0]) == points[i - 1]

    if points[i - 1] == points[i] { continue }
    legs.push(leg_between(points[i - 1], points[i], legs.last()?.heading, current, survey))
  }

  legs
}

fn leg_between(
  from: Vector,
  to: Vector,
  last_heading: Int?,
  current: Current,
  survey: Survey,
) -> Leg {
  claim identical(result.from, from) and identical(result.to, to)
  claim result.turn == timetable.turn_between(last_heading else result.heading, result.heading)
  claim follows_its_track(result, current, survey)

  track = to - from
  pace = survey.pace_along(track, current)
  off_wind = pace?.degrees_off_wind else track.bearing().abs().round().to_int_clamped(0, 180)

  // Straight downwind, the sail stays on the side where it was.
  side = survey.bow_side(track, current)
  points_left = side < 0.0 or (side == 0.0 and (last_heading else 0) < 0)
  heading = if points_left { -off_wind } else { off_wind }
  turn = timetable.turn_between(last_heading else heading, heading)
  Leg { from, to, heading, turn, seconds: pace.map(held => seconds_for(track, held.knots)) }
}

fn seconds_for(track: Vector, knots: F64) -> timetable.SailingTime {
  (track.length() / (knots * meters_a_second_per_knot)).ceil().to_int_clamped(1)
}
