// The course that Iracema takes to the mark.
import ./course { Mark }
import ./current { Current, drift }
import ./survey { Survey }
import ./timetable { Leg }
import ./vector { Vector }

// She zigzags at the model's best heading, unless that can't reach the mark or one straight leg
// finishes no later. She tacks twice, or once if she races hard and the area has room for that.
pub fn legs_to(mark: Mark, current: Current, model: Survey, races_hard: Bool = false) -> List<Leg> {
  // She goes from the start to the mark, and is timed by the same rules as the reader.
  claim result.first()?.from == Vector {} and result.last()?.to == mark.point()
  claim every i in 1..result.size { result[i].from == result[i - 1].to }
  claim course.is_charged_for_each_turn(result)
  claim every leg in result { course.follows_its_track(leg, current, model) }

  // She never takes longer than the straight leg would.
  spec direct = timetable.finish(course.legs_through([Vector {}, mark.point()], current, model))
  claim if direct is some(straight_times) {
    timetable.finish(result) is some(hers) and hers.total <= straight_times.total
  }

  straight = course.legs_through([Vector {}, mark.point()], current, model)
  corners = steady_zigzag(survey.velocity(model.best), mark, current) else return straight
  easy = quicker(straight, course.legs_through(corners, current, model))
  if not races_hard { return easy }
  tack = single_tack(corners[1], mark) else return easy
  quicker(easy, course.legs_through([Vector {}, tack, mark.point()], current, model))
}

pub proof fn racing_hard_does_her_no_harm(mark: Mark, current: Current, model: Survey) {
  spec easy = legs_to(mark, current, model)
  spec hard = legs_to(mark, current, model, races_hard: true)

  // Turning the switch on never makes her finish later.
  claim every second: Int {
    if timetable.is_sailed_by(easy, second) { timetable.is_sailed_by(hard, second) }
  }

  // If it changes her course, the new one has at most one turn, and stays in the racing area.
  claim identical(hard, easy) or hard.size <= 2
  claim identical(hard, easy) or every leg in hard { course.is_in_the_area(leg.to) }

  prove course.is_in_the_area(mark.point())
}

// She keeps the course that she had, unless the zigzag finishes sooner.
fn quicker(take had: List<Leg>, take zigzag: List<Leg>) -> List<Leg> {
  tacking = timetable.finish(zigzag) else panic("the best angle can't be sailed")
  if timetable.finish(had) is some(times) and times.total <= tacking.total { had } else { zigzag }
}

// Where to tack just once, given the point that's `halfway` along her longer side. She sails that
// side first, or else last, if only that keeps her in the racing area. It's none if neither does.
fn single_tack(halfway: Vector, mark: Mark) -> Vector? {
  longer_side = halfway + halfway
  if course.is_in_the_area(longer_side) { return longer_side }
  shorter_side = mark.point() - longer_side
  if course.is_in_the_area(shorter_side) { shorter_side } else { none }
}

// The points of a course that holds one heading, whose `velocity` through the water is to the
// right. It sails half of its longer side, all of the other, and then the rest. It's none if the
// mark lies outside both of its tracks.
fn steady_zigzag(velocity: Vector, mark: Mark, current: Current) -> List<Vector>? {
  claim if result is some(points) {
    points.size == 4 and points[0] == Vector {} and points[3] == mark.point()
  }

  claim if mark == course.usual_mark
      and current == 0
      and velocity.is_finite()
      and velocity.x >= 1.0 {
    result is some(points) and points[1].y == -100.0 and points[2].y == -300.0
  }

  // Both sides gain ground equally fast. This is the share of her time that she spends pointing
  // right, less the share that she spends pointing left.
  (end, stream) = (mark.point(), drift(current).x)
  imbalance = (end.x / end.y * velocity.y - stream) / velocity.x
  if imbalance.abs() >= 1.0 { return none }

  across = stream + if imbalance > 0.0 { velocity.x } else { -velocity.x }
  climb = end.y * (1.0 + imbalance.abs()) / 4.0
  first = Vector { x: climb * across / velocity.y, y: climb }
  [Vector {}, first, end - first, end]
}
