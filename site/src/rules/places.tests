// How the tests name a place in the bay.
import ./course { Course, Spot }

// This is (meters to the right, meters upwind), so the usual mark is at (0, 400).
pub type Place = (Int, Int)

pub fn spot_at(place: Place) -> Spot { Spot { across: place.0, upwind: place.1 } }

pub fn course_of(turns: [Place], mark: Place = (0, 400), current: Int = 0) -> Course {
  Course { turns: turns.map(spot_at), mark: spot_at(mark), current }
}
