import ./course { Course }
import ./places { course_of }
import ./survey { Survey }
import ./zigzags { Scatter }

const corner = Vector { x: 100.0, y: -50.0 }
const end = Vector { x: 0.0, y: -100.0 }
const out = Leg { from: Vector {}, to: corner, heading: 50, turn: :straight, seconds: 40 }
const back = Leg { from: corner, to: end, heading: -50, turn: :tack, seconds: 20 }

test "a boat sails, waits out its tack, and finishes on the timetable's second" {
  legs = [out, back]
  expect pose_at(legs, 10.0).at == Vector { x: 25.0, y: -12.5 }
  expect pose_at(legs, 45.0) == Pose { at: corner, heading: 0.0, doing: :turning, legs_done: 1 }
  expect pose_at(legs, 60.0).at == Vector { x: 50.0, y: -75.0 }
  expect pose_at(legs, 69.9).doing == :sailing
  expect pose_at(legs, 70.0) == Pose { at: end, heading: -50.0, doing: :finished, legs_done: 2 }
}

test "a boat stays at the start of a leg that it can't sail" {
  legs = [out, Leg { ..back, seconds: none }]
  expect pose_at(legs, 999.0) == Pose { at: corner, heading: -50.0, doing: :stuck, legs_done: 1 }
}

// What the boat is doing as each second begins, and where it is, until it finishes or is stuck.
fn second_by_second(legs: [Leg]) -> List<(Doing, Vector)> {
  var film = List<(Doing, Vector)>()
  for leg in legs {
    for _ in 0..leg.turn.seconds { film.push((:turning, leg.from)) }
    seconds = leg.seconds else return film + [(Doing.stuck, leg.from)]
    stride = (leg.to - leg.from) * (1.0 / F64(seconds))
    var at = leg.from
    for _ in 0..seconds {
      film.push((:sailing, at))
      at += stride
    }
  }

  film + [(Doing.finished, course.usual_mark.point())]
}

test "the replay of any course agrees with sailing it a second at a time" (spots: Scatter) {
  found = Survey()
  for drawn in [Course { turns: spots }, zigzags.sailable(spots)] {
    legs = drawn.legs(found)
    for second, (doing, at) in second_by_second(legs) {
      pose = pose_at(legs, F64(second))
      expect pose.doing == doing and (pose.at - at).length() < 1e-6
      expect pose_at(legs, F64(second + 1).nextafter(0.0)).doing == doing
    }
  }
}

test "a boat is still closing on the mark in the last moment before its finish" (spots: Scatter) {
  legs = zigzags.sailable(spots).legs(Survey())
  total = F64(timetable.finish(legs)?.total else panic("it can't be sailed"))

  // No boat makes 4 meters a second.
  expect 0.0 < (pose_at(legs, total - 0.01).at - course.usual_mark.point()).length() < 0.04
  expect pose_at(legs, total).at == course.usual_mark.point()
}

test "a course that passes over the mark and goes on isn't finished until it's back" {
  legs = course_of([(330, 200), (0, 400), (-100, 400)]).legs(Survey())
  expect pose_at(legs, 360.0).at == course.usual_mark.point()
    and pose_at(legs, 360.0).doing == :turning
}

expect swing(170, -170, 0.5) == 180.0
