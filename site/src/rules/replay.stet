// Where a boat is at any moment of a race.
import ./timetable { Finish, Leg }
import ./vector { Vector }

pub type Doing = turning | sailing | stuck | finished
pub data Pose { at: Vector, heading: F64, doing: Doing, legs_done: Int }

// The whole second that the race's clock shows.
pub fn second_at(clock: F64) -> Int {
  claim if 0.0 <= clock <= 1e9 { F64(result) <= clock < F64(result) + 1.0 }

  clock.floor().to_int_clamped()
}

// A boat spends each penalty turning on the spot.
pub fn pose_at(legs: [Leg], clock: F64) -> Pose {
  require not legs.is_empty()

  // A boat finishes on the very second of its finish time and no sooner, at the end of its last
  // leg.
  claim (result.doing == :finished) == timetable.is_sailed_by(legs, second_at(clock))
  claim if result.doing == :finished { identical(result.at, legs[legs.size - 1].to) }

  // It ends each leg on the second that the table of legs gives.
  claim 0 <= result.legs_done <= legs.size
  claim every count in 1..=legs.size {
    (result.legs_done >= count) == timetable.is_sailed_by(legs[..count], second_at(clock))
  }

  // It gains no ground in a turn or on a leg that can't be sailed, and only such a leg stops it.
  claim if result.doing != :finished { result.legs_done < legs.size }
  claim if result.doing is :turning | :stuck { identical(result.at, legs[result.legs_done].from) }
  claim if result.doing is :sailing | :stuck {
    (result.doing == :stuck) == (legs[result.legs_done].seconds is none)
  }

  second = second_at(clock)
  var turns_at = 0, last_heading = legs[0].heading
  for legs_done, leg in legs {
    sails_at = turns_at + leg.turn.seconds
    if second < sails_at {
      heading = swing(last_heading, leg.heading, share_of(turns_at, sails_at, clock))
      return Pose { at: leg.from, heading, doing: :turning, legs_done }
    }

    ready = Pose { at: leg.from, heading: F64(leg.heading), doing: :stuck, legs_done }
    arrives_at = sails_at + (leg.seconds else return ready)
    if second < arrives_at {
      at = leg.from + (leg.to - leg.from) * share_of(sails_at, arrives_at, clock)
      return Pose { ..ready, at, doing: :sailing }
    }

    turns_at = arrives_at
    last_heading = leg.heading
  }

  Pose {
    at: legs[legs.size - 1].to,
    heading: F64(last_heading),
    doing: :finished,
    legs_done: legs.size,
  }
}

// A race ends once the rival has finished, and the reader's boat has gone as far as it can.
pub fn last_second(legs: [Leg], rival: Finish) -> Int {
  claim result >= rival.total
  claim every arrival in timetable.arrivals(legs) { result >= arrival }
  claim if timetable.finish(legs) is some(times) { result == max(times.total, rival.total) }

  max(timetable.arrivals(legs).last() else 0, rival.total)
}

// How much of the time between two seconds has passed.
fn share_of(start: Int, end: Int, clock: F64) -> F64 { (clock - F64(start)) / F64(end - start) }

// The heading partway through a turn, which goes the shorter way round.
fn swing(from: Int, to: Int, share: F64) -> F64 {
  F64(from) + F64((to - from + 180).floor_mod(360) - 180) * share
}
