// The speed diagram. A point lies where the boat really goes, so its height is progress upwind.
import ../figures
import ../rules/logbook { Logbook, Trial }
import ../rules/survey { Survey }
import ../rules/vector { Vector, toward }
import ./arrows { Arrow, Label }
import ./polyline { points_text }

const pixels_per_knot = 52.0

// A line across a wider gap than this many degrees would suggest speeds that nobody has tested.
const widest_joined_gap = 30

fn place(trial: Trial) -> Vector { trial.velocity() * pixels_per_knot }

// Each spoke's label lies clear of the mark, of the model's curve and of the best run's label.
fn spoke_label_at(degrees: Int) -> Vector {
  match degrees.abs() {
    0 => toward(0.0, 210.0)
    30 => toward(F64(degrees), 275.0)
    90 => toward(F64(degrees), 272.0) + Vector { y: 16.0 }
    150 => toward(F64(degrees), 310.0)
    180 => toward(180.0, 276.0)
    else => toward(F64(degrees), 355.0)
  }
}

pub view Rings() {
  <rect class="shading" x="-360" y="-400" width="720" height="400"/>
  for spoke in 0..6 {
    <path class="grid" d="M0 -335 V335" transform="rotate({spoke * 30})"/>
  }
  for spoke in -5..=6 {
    at = spoke_label_at(spoke * 30)
    <text class="spoke" x={at.x} y={at.y} text-anchor="middle">"{spoke.abs() * 30}°"</text>
  }
  <text class="spokes-key" x="345" y="-275" text-anchor="end">"spokes: track"</text>
  for knots in [2, 4, 6] {
    label = toward(-135.0, F64(knots) * pixels_per_knot)
    <circle class="grid" r={F64(knots) * pixels_per_knot}/>
    <text class="faint" x={label.x} y={label.y} text-anchor="middle">"{knots} kn"</text>
  }
}

pub view ModelCurve(model: Survey) {
  live points = points_text(model.runs.map(run => survey.velocity(run) * pixels_per_knot))

  for side in [1, -1] {
    <polyline class="model" points={@points} transform="scale({side} 1)"/>
  }
}

// The neighboring runs that have a line between them. The one at 180° has a neighbor on each side.
fn joins(logbook: Logbook) -> List<(Trial, Trial)> {
  var pairs = List<(Trial, Trial)>()
  var last = logbook.trials.get(180).map(trial => (-180, trial))
  for trial in logbook.trials.values().sorted_by(trial => trial.setting.bearing()) {
    bearing = Int(trial.setting.bearing())
    if last is some((from, left)) and bearing - from <= widest_joined_gap {
      // A line to a run that drifts backward would double back through the boat.
      if left.headway >= 0 and trial.headway >= 0 { pairs.push((left, trial)) }
    }

    last = (bearing, trial)
  }

  pairs
}

pub view Points(logbook: Logbook) {
  for i, (left, right) in joins(logbook) key i {
    <polyline class="join" points={points_text([place(left), place(right)])}/>
  }
  for trial in logbook.by_heading() key trial.setting.heading {
    <circle class="point" cx={place(trial).x} cy={place(trial).y} r="6"/>
  }
  if logbook.recommended() is some(best) { <Record best={best}/> }
}

// No point lies above this line.
view Record(best: Trial) {
  live at = place(best)
  live free_side = if @at.x < 0.0 { 1.0 } else { -1.0 }

  <path class="ceiling" d="M-360 {@at.y} H360"/>
  <circle class="best" cx={@at.x} cy={@at.y} r="10"/>
  <Label
    ink={:motion}
    text="best so far: {figures.direction(best.setting.heading)}"
    at={Vector { x: @free_side * 360.0, y: @at.y - 18.0 }}
    away={Vector { x: -@free_side }}
  />
}

// The present run: its speed along the bow, the slip from there, and the progress that's left.
pub view Breakdown(trial: Trial) {
  live ahead = toward(F64(trial.setting.heading), F64(trial.headway) * pixels_per_knot / 100.0)

  <Arrow ink={:drive} from={Vector { x: place(trial).x }} to={place(trial)}/>
  <Arrow ink={:plain} to={@ahead}/>
  <Arrow ink={:slip} from={@ahead} to={place(trial)}/>
}
