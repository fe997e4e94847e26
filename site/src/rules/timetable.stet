// How the legs and turns of a course add up to a finish time. Every time is in whole seconds.
import ./vector { Vector }

// A tack brings the wind onto the other side of the boat, and a bend is any other turn.
pub table Turn | seconds: Int {
  straight     | 0
  bend         | 2
  tack         | 10
}

pub fn turn_between(heading: Int, next: Int) -> Turn {
  // No change of heading is free, and a change of sides always costs a whole tack.
  claim (result.seconds == 0) == (heading == next)
  spec changes_sides = heading < 0 < next or next < 0 < heading
  claim if changes_sides { result.seconds == 10 }

  // Any other turn is cheap. A boat that points straight upwind is on neither side.
  claim if heading != next and not changes_sides { result.seconds == 2 }

  if heading == next { return :straight }
  if min(heading, next) < 0 < max(heading, next) { :tack } else { :bend }
}

pub type SailingTime = Int where it >= 1

// A leg begins with its turn. It has no time if it's too close to the wind to be sailed.
pub data Leg { from: Vector, to: Vector, heading: Int, turn: Turn, seconds: SailingTime? }

// The angle between the drawn leg and the wind, to the nearest degree. Slip makes it differ from
// the heading, which is where the bow points.
pub fn Leg.track(self) -> Int { (@to - @from).bearing().abs().round().to_int_clamped() }

pub spec fn legs_and_penalties(legs: [Leg]) -> Int {
  legs.sum(leg => leg.seconds else 0) + legs.sum(leg => leg.turn.seconds)
}

// Whether a boat has sailed all of these legs by the time that the clock shows `second`.
pub spec fn is_sailed_by(legs: [Leg], second: Int) -> Bool {
  (every leg in legs { leg.seconds is not none }) and second >= legs_and_penalties(legs)
}

// The clock at the end of each leg, up to the first one that can't be sailed.
pub fn arrivals(legs: [Leg]) -> List<Int> {
  claim result.size == legs.size or (result.size < legs.size and legs[result.size].seconds is none)
  claim every i in 0..result.size { legs[i].seconds is not none }
  claim every i in 0..result.size { result[i] == legs_and_penalties(legs[..i + 1]) }
  claim every later in 0..result.size {
    every earlier in 0..later { result[earlier] < result[later] }
  }

  var clock = 0, times = List<Int>()
  for leg in legs {
    sailing = leg.seconds else break
    clock += leg.turn.seconds + sailing
    times.push(clock)
  }

  times
}

pub type Finish { pub readonly sailing: Int, pub readonly turning: Int, pub readonly total: Int }
  claim @total == @sailing + @turning

pub fn finish(legs: [Leg]) -> Finish? {
  // A boat finishes just when it can sail every leg, so a bad leg is never a shortcut.
  claim (result is none) == (any leg in legs { leg.seconds is none })
  claim if result is some(times) { times.sailing == legs.sum(leg => leg.seconds else 0) }
  claim if result is some(times) { times.turning == legs.sum(leg => leg.turn.seconds) }
  claim every second: Int {
    is_sailed_by(legs, second) == (result is some(times) and second >= times.total)
  }

  var sailing = 0, turning = 0
  for leg in legs {
    sailing += try leg.seconds
    turning += leg.turn.seconds
  }

  Finish { sailing, turning, total: sailing + turning }
}

// How many more seconds one boat took than another. Fewer seconds are negative.
pub type Margin { pub readonly sailing: Int, pub readonly turning: Int, pub readonly total: Int }
  claim @total == @sailing + @turning

pub fn Finish.compared_to(self, other: Finish) -> Margin {
  claim result.total == @total - other.total
  claim result.sailing == @sailing - other.sailing and result.turning == @turning - other.turning

  (sailing, turning) = (@sailing - other.sailing, @turning - other.turning)
  Margin { sailing, turning, total: sailing + turning }
}

// The last row of the table of legs shows the finish time.
pub proof fn last_arrival_is_the_finish(legs: [Leg]) {
  claim if finish(legs) is some(times) and legs.size > 0 { arrivals(legs).last() == times.total }
}
