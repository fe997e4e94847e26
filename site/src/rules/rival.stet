// The course that Iracema takes to the mark.
import ./course { Mark }
import ./current { Current, drift }
import ./survey { Survey }
import ./timetable { Leg }
import ./vector { Vector }

// She zigzags at the model's best heading, unless that can't reach the mark or one straight leg
// finishes no later. She tacks twice, or once if she races hard and the area has room for that.
pub fn legs_to(mark: Mark, current: Current, model: Survey, races_hard: Bool = false) -> List<Leg> {
  // She goes from the start to the mark, and is timed by the same rules as the reader.
  claim result.first()?.from == Vector {} and result.last()?.to == mark.point()
  claim every i in 1..result.size { result[i].from == result[i - 1].to }
  claim course.is_charged_for_each_turn(result)
  claim every leg in result { course.follows_its_track(leg, current, model) }

  // She never takes longer than the straight leg would.
  spec direct = timetable.finish(course.legs_through([Vector {}, mark.point()], current, model))
  claim if direct is some(straight_times) {
    timetable.finish(result) is some(hers) and hers.total <= straight_times.total
  }

  straight = course.legs_through([Vector {}, mark.point()], current, model)
  longer = longer_side(survey.velocity(model.best), mark, current) else return straight
  easy = quicker(straight, course.legs_through(steady_zigzag(longer, mark), current, model))
  if not races_hard { return easy }
  tack = single_tack(longer, mark) else return easy
  quicker(easy, course.legs_through([Vector {}, tack, mark.point()], current, model))
}

pub proof fn racing_hard_does_her_no_harm(mark: Mark, current: Current, model: Survey) {
  spec easy = legs_to(mark, current, model)
  spec hard = legs_to(mark, current, model, races_hard: true)

  // Turning the switch on never makes her finish later.
  claim every second: Int {
    if timetable.is_sailed_by(easy, second) { timetable.is_sailed_by(hard, second) }
  }

  // If it changes her course, the new one has at most one turn, and stays in the racing area.
  claim identical(hard, easy) or hard.size <= 2
  claim identical(hard, easy) or every leg in hard { course.is_in_the_area(leg.to) }

  prove course.is_in_the_area(mark.point())
}

// She keeps the course that she had, unless the zigzag finishes sooner.
fn quicker(take had: List<Leg>, take zigzag: List<Leg>) -> List<Leg> {
  tacking = timetable.finish(zigzag) else panic("the best angle can't be sailed")
  if timetable.finish(had) is some(times) and times.total <= tacking.total { had } else { zigzag }
}

// All the ground that she covers on the side where she must sail for longer, as one move. She holds
// one heading, whose `velocity` through the water is to the right. It's none if the mark lies
// outside both of that heading's tracks.
fn longer_side(velocity: Vector, mark: Mark, current: Current) -> Vector? {
  // In the usual race, she tacks at a quarter and at three quarters of the way upwind.
  claim if mark == course.usual_mark
      and current == 0
      and velocity.is_finite()
      and velocity.x >= 1.0 {
    result is some(longer)
      and steady_zigzag(longer, mark)[1].y == -100.0
      and steady_zigzag(longer, mark)[2].y == -300.0
  }

  // Both sides gain ground equally fast. This is the share of her time that she spends pointing
  // right, less the share that she spends pointing left.
  (end, stream) = (mark.point(), drift(current).x)
  imbalance = (end.x / end.y * velocity.y - stream) / velocity.x
  if imbalance.abs() >= 1.0 { return none }

  across = stream + if imbalance > 0.0 { velocity.x } else { -velocity.x }
  climb = end.y * (1.0 + imbalance.abs()) / 2.0
  Vector { x: climb * across / velocity.y, y: climb }
}

// The points of her course with two tacks. She sails half of her `longer` side, all of the other,
// and then the rest.
fn steady_zigzag(longer: Vector, mark: Mark) -> List<Vector> {
  claim result.size == 4 and result[0] == Vector {} and result[3] == mark.point()

  half = longer * 0.5
  [Vector {}, half, mark.point() - half, mark.point()]
}

// Where to tack just once. She sails her `longer` side first, or else last, if only that keeps her
// in the racing area. It's none if neither does.
fn single_tack(longer: Vector, mark: Mark) -> Vector? {
  if course.is_in_the_area(longer) { return longer }
  shorter = mark.point() - longer
  if course.is_in_the_area(shorter) { shorter } else { none }
}
