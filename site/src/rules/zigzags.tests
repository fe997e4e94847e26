// Courses for generated tests. Turns that are simply scattered seldom make one that can be sailed.
import ./course { Course, Spot }

pub type Turns = List<Spot> where it.size <= course.most_turns
pub type Scatter = List<Spot> where it.size <= course.most_turns - 2

// Pulls each spot back until its leg gains at most a meter for every two across, and then crosses
// the bay twice to come level with the mark.
pub fn sailable(spots: Scatter) -> Course {
  far_side = if (spots.last()?.across else 0) > 0 { -340 } else { 340 }
  ending = [Spot { across: far_side, upwind: 400 }, Spot { across: -far_side, upwind: 400 }]

  var turns = List<Spot>(), last = Spot { across: 0, upwind: 0 }
  for spot in spots + ending {
    reach = last.upwind + (spot.across - last.across).abs() / 2
    last = Spot { ..spot, upwind: min(spot.upwind, reach) }
    turns.push(last)
  }

  Course { turns }
}
