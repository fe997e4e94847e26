// The dark water that can't be sailed into, and the gold lines of the reader's best heading.
import ../drawing/bay { Laylines, NoGoZone }
import ../notebook
import ../plan
import ../rules/current { Current }
import ../rules/logbook { Trial }
import ../rules/survey { Tracks }
import ../rules/vector { Vector }

// The guides are for the leg that's being dragged, or else the first bad one, or else the last.
fn guided_corner() -> Vector {
  points = plan.drawn.points()
  if plan.grip is some(:turn(turn)) { return points[turn] }
  plan.legs.first_where(leg => leg.seconds is none)?.from else points[points.size - 2]
}

// Where a run's heading goes in the race, which has the crew's trim and the board down.
pub fn guide_tracks(best: Trial, stream: Current) -> Tracks {
  survey.tracks_of(survey.best_trim(best.setting.heading.abs(), 100), stream)
}

pub view Guides() {
  <NoGoZone from={guided_corner()} edges={notebook.model.closest_tracks(plan.drawn.current)}/>
  if notebook.logbook.recommended() is some(best) {
    <Laylines
      from={guided_corner()}
      to={plan.drawn.mark.point()}
      tracks={guide_tracks(best, plan.drawn.current)}
    />
  }
}
