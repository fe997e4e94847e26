// The chart that the course is drawn on, with the pointer or the keys.
import widgets/toasts
import ../drawing/arrows { TradeWind }
import ../drawing/bay { Beach, Laylines, NoGoZone, Route, Scale }
import ../drawing/leg_labels { LegLabels }
import ../drawing/stage { Mark, Stage, Waves }
import ../notebook
import ../plan
import ../regatta
import ../rules/course { Spot }
import ../rules/logbook { Trial }
import ../rules/survey
import ../rules/vector { Vector }

const meters_per_key = 5.0

fn press(point: Vector) {
  turn = stage.nearest_handle(plan.drawn.turns.map(spot => spot.point()), point)
  if turn is none and is_at_an_end(point) {
    toasts.show("Your course already runs from the boat to the mark. Click open sea to add a turn.")
  } else if turn is none and plan.is_full {
    toasts.show("A course has room for {course.most_turns} turns.")
  } else {
    plan.start_drag(turn, point)
  }
}

// A turn here would hide a leg of a few meters, which could cost a tack or strand the boat.
fn is_at_an_end(point: Vector) -> Bool {
  stage.nearest_handle([Vector {}, plan.drawn.mark.point()], Spot.nearest(point).point())
    is not none
}

pub view Chart(children: view()) {
  <Stage
    label="A chart of the bay, with the mark 400 meters upwind of the start"
    origin={Vector { x: 360.0, y: 490.0 }}
    on.press={press(value)}
    on.move={plan.drag(value)}
    on.release={plan.end_drag()}
  >
    <Waves/>
    if regatta.clock is none { <Guides/> }
    <Beach/>
    <Scale/>
    <TradeWind at={Vector { x: -332.0, y: -470.0 }}/>
    <Route legs={plan.legs}/>
    <Mark at={plan.drawn.mark.point()}/>
    children()
    if not regatta.is_running { <LegLabels legs={plan.legs}/> }
    for i, spot in plan.drawn.turns key i { <TurnHandle turn={i} spot={spot}/> }
  </Stage>
}

// The guides are for the leg that's being dragged, or else the first bad one, or else the last.
fn guided_corner() -> Vector {
  points = plan.drawn.points()
  if plan.is_dragging and plan.selected is some(turn) { return points[turn] }
  plan.legs.first_where(leg => leg.seconds is none)?.from else points[points.size - 2]
}

// Where a run's heading goes in the race, which has the crew's trim and the board down.
pub fn guide_degrees(best: Trial) -> F64 {
  survey.velocity(survey.best_trim(best.setting.heading, 100)).bearing().abs()
}

view Guides() {
  <NoGoZone from={guided_corner()} degrees={notebook.model.closest_track()}/>
  if notebook.logbook.recommended() is some(best) {
    <Laylines from={guided_corner()} to={plan.drawn.mark.point()} degrees={guide_degrees(best)}/>
  }
}

view TurnHandle(turn: Int, spot: Spot) {
  fn press_key(event: KeyEvent) {
    step = if event.shift { 1.0 } else { meters_per_key }
    match event.key {
      "ArrowLeft" => plan.nudge(turn, Vector { x: -step })
      "ArrowRight" => plan.nudge(turn, Vector { x: step })
      "ArrowUp" => plan.nudge(turn, Vector { y: -step })
      "ArrowDown" => plan.nudge(turn, Vector { y: step })
      "Delete" | "Backspace" => plan.remove(turn)
      else => return
    }

    event.prevent_default()
  }

  <circle
    id="turn-{turn}"
    class="turn"
    class.selected={plan.selected == turn}
    cx={spot.point().x}
    cy={spot.point().y}
    r="11"
    role="button"
    tabindex="0"
    aria-label="Turn {turn + 1}"
    aria-description="{spot.upwind} m upwind, {spot.across} m across. The arrow keys move it, finely with Shift, and Delete removes it."
    on.focus={plan.select(turn)}
    on.keydown={press_key(event)}
  />
}

fn add_and_focus_turn() {
  plan.add_turn()
  if plan.selected is some(turn) { Window.focus("turn-{turn}") }
}

pub view ChartTools() {
  <button class="ghost small" disabled={plan.is_full} on.click={add_and_focus_turn()}>
    "Add turn"
  </button>
  <button
    class="ghost small"
    disabled={plan.selected is none}
    on.click={if plan.selected is some(turn) { plan.remove(turn) }}
  >
    "Remove turn"
  </button>
  <button class="ghost small" disabled={not plan.can_undo} on.click={plan.step_back()}>
    "Undo"
  </button>
  <button class="ghost small" disabled={plan.drawn.turns.is_empty()} on.click={plan.clear()}>
    "Clear"
  </button>
}
