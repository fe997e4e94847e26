// Where a boat is at any moment of a race.
import ./timetable { Leg }
import ./vector { Vector }

pub type Doing = turning | sailing | stuck | finished
pub data Pose { at: Vector, heading: F64, doing: Doing, legs_done: Int }

// A boat spends each penalty turning on the spot.
pub fn pose_at(legs: [Leg], clock: F64) -> Pose {
  require not legs.is_empty()

  var left = clock, last_heading = legs[0].heading
  for legs_done, leg in legs {
    penalty = F64(leg.turn.seconds)
    if left < penalty {
      heading = swing(last_heading, leg.heading, left / penalty)
      return Pose { at: leg.from, heading, doing: :turning, legs_done }
    }

    left -= penalty
    ready = Pose { at: leg.from, heading: F64(leg.heading), doing: :stuck, legs_done }
    seconds = F64(leg.seconds else return ready)
    if left < seconds {
      return Pose {
        ..ready,
        at: leg.from + (leg.to - leg.from) * (left / seconds),
        doing: :sailing,
      }
    }

    left -= seconds
    last_heading = leg.heading
  }

  Pose {
    at: legs[legs.size - 1].to,
    heading: F64(last_heading),
    doing: :finished,
    legs_done: legs.size,
  }
}

// The heading partway through a turn, which goes the shorter way round.
fn swing(from: Int, to: Int, share: F64) -> F64 {
  F64(from) + F64((to - from + 180).floor_mod(360) - 180) * share
}
