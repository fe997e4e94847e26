// What the model finds when it tests every whole heading itself.
import ./boat { Board, Heading, Run, Setting }
import ./current { Current, drift }
import ./logbook { Logbook, Trial }
import ./sail { Sheet }
import ./vector { Vector }

pub type Survey {
  // The run on the heading that makes the best progress upwind.
  pub readonly best: Run,
  // The right half of the speed diagram, without the headings that make no headway.
  pub readonly runs: List<Run>,
}
  claim every run in @runs { run.setting.heading >= 0 }

// How to hold a track: the nearest whole heading off the wind, and its speed over the ground.
pub data Pace { degrees_off_wind: Int, knots: F64 }

// Sails each heading from 0° to 180°, well trimmed and with the centerboard all the way down.
pub fn Survey.new() -> Survey {
  // The rival's heading gains ground, and no other heading gains more.
  spec gain = Trial.of(result.best).gain
  claim gain > 0.0
  claim every heading in 0..=180 { Trial.of(best_trim(heading, 100)).gain <= gain }

  runs = List.filled_by(181, heading => best_trim(heading, 100))

  // The model picks its best angle by the same rule as the reader's diagram does.
  var book = Logbook()
  for at, run in runs {
    invariant every heading, trial in book.trials {
      0 <= heading < at and trial == Trial.of(runs[heading])
    }

    invariant every earlier in runs[..at] { book.remembers(Trial.of(earlier)) }

    book.record(Trial.of(run))
  }

  winner = book.recommended() else panic("the model can't sail upwind")
  Survey { best: runs[winner.setting.heading], runs: runs.filter(run => run.headway > 0.0) }
}

// How the boat moves over the water, in a drawing that has the wind at the top.
pub fn velocity(run: Run) -> Vector { Vector { x: run.crosswind(), y: -run.upwind() } }

pub fn ground_velocity(run: Run, current: Current) -> Vector { velocity(run) + drift(current) }

// Trims as a crew would, by starting from a rule of thumb and then easing or hauling in for as long
// as that helps.
pub fn best_trim(heading: Heading, board: Board) -> Run {
  claim result.setting.heading == heading and result.setting.board == board

  // Only the setting is saved, so it has to give this same run again.
  claim identical(result, boat.settle(result.setting))

  guess = max(heading.abs() / 2, heading.abs() - 45).clamp(sail.tightest, sail.loosest)
  var chosen = boat.settle(Setting { heading, sheet: guess, board })
  for step in [1, -1] {
    while Sheet.of(chosen.setting.sheet + step) is some(sheet) {
      run = boat.settle(Setting { heading, sheet, board })
      if merit(run) <= merit(chosen) { break }
      chosen = run
    }
  }

  chosen
}

// Up to 60°, this is the progress upwind. Further off, a crew trims for speed with little slip.
fn merit(run: Run) -> F64 {
  angle = F64(min(run.setting.heading.abs(), 60)).to_radians()
  run.headway * angle.cos() - run.slip * angle.sin()
}

// Two tracks over the ground, in degrees off the wind, with the bow to the left and to the right.
pub data Tracks { left: F64, right: F64 }

// Where the heading of a run to the right goes, on each side of the wind.
pub fn tracks_of(run: Run, current: Current) -> Tracks {
  Tracks {
    left: ground_velocity(run, -current).bearing().abs(),
    right: ground_velocity(run, current).bearing().abs(),
  }
}

// With the crew's trim, no boat holds a track that's closer to the wind than these.
pub fn Survey.closest_tracks(self, current: Current) -> Tracks {
  var closest = Tracks { left: 180.0, right: 180.0 }
  for run in @runs {
    held = tracks_of(run, current)
    closest = Tracks { left: min(closest.left, held.left), right: min(closest.right, held.right) }
  }

  closest
}

// This is negative if the bow has to point left to follow a track, and positive if right. The sides
// meet where the current carries a boat that points straight downwind. Further upwind, a boat
// crosses the bay faster than any current does.
pub fn Survey.bow_side(self, track: Vector, current: Current) -> F64 {
  claim if current == 0 or track.y <= 0.0 { identical(result, track.x) }

  if current == 0 or track.y <= 0.0 { return track.x }
  dead_run = @runs.last() else panic("the model can't sail downwind")
  track.x - drift(current).x * track.y / velocity(dead_run).y
}

// The quickest way along a track over the ground, for a boat that steers to cancel its slip and the
// current. It's none if the track is so close to the wind that no heading holds it.
pub fn Survey.pace_along(self, track: Vector, current: Current) -> Pace? {
  if @bow_side(track, current) < 0.0 {
    @pace_pointing_right(Vector { ..track, x: -track.x }, -current)
  } else {
    @pace_pointing_right(track, current)
  }
}

fn Survey.pace_pointing_right(self, track: Vector, current: Current) -> Pace? {
  off_wind = track.bearing().abs()
  direction = vector.toward(if track.x < 0.0 { -off_wind } else { off_wind }, 1.0)

  // A boat that points too high slips sideways along the same track as a faster one, so the search
  // starts from the downwind end.
  for i in reverse 1..@runs.size {
    higher = ground_velocity(@runs[i - 1], current)
    if higher.cross(direction) < 0.0 { continue }

    // A current can carry a boat that runs downwind along the track's line, but the wrong way.
    if higher.dot(direction) < 0.0 { continue }

    // The track crosses the line between these two points of the diagram.
    lower = ground_velocity(@runs[i], current)
    nearer = if higher.cross(direction) < direction.cross(lower) { i - 1 } else { i }
    knots = higher.cross(lower) / direction.cross(lower - higher)
    return Pace { degrees_off_wind: @runs[nearer].setting.heading, knots }
  }

  none
}
