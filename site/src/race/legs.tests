import ../drawing/leg_labels
import ../rules/course { Course }
import ../rules/survey { Survey }
import ../rules/vector { Vector }

// Worked out from the share of the leg that goes upwind, which isn't how the page does it.
fn drawn_angle(step: Vector) -> Int {
  (-step.y / step.length()).acos().to_degrees().round().to_int_clamped()
}

test "on any course, each row and label gives the leg's heading, if it has one, and its track" (
  drawn: Course,
) {
  legs = drawn.legs(Survey())
  rows = rows_of(legs)
  expect rows.size == legs.size
  for i, leg in legs {
    track = drawn_angle(leg.to - leg.from)
    expect rows[i].track == "{track}°"
    if leg.seconds is some(seconds) {
      expect rows[i].heading == figures.direction(leg.heading)
      expect leg_labels.lines_of(leg).0 == "heading {leg.heading.abs()}°"
      expect leg_labels.lines_of(leg).1 == "track {track}° · {seconds} s"
    } else {
      expect rows[i].heading == "too close"
      expect leg_labels.lines_of(leg).0 == "too close"
        and leg_labels.lines_of(leg).1 == "track {track}°"
    }
  }
}
