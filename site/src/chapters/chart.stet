// The chart that the course is drawn on, with the pointer or the keys.
import browser
import widgets/toasts
import ../controls { Slider }
import ../drawing/arrows { TradeWind }
import ../drawing/bay { Beach, Laylines, NoGoZone, Route, Scale, Stream }
import ../drawing/layout { NameTag }
import ../drawing/leg_labels { LegLabels }
import ../drawing/stage { Mark, Stage, Waves }
import ../figures
import ../notebook
import ../plan { Grip }
import ../regatta
import ../rules/course { Spot }
import ../rules/current { Current }
import ../rules/logbook { Trial }
import ../rules/survey { Tracks }
import ../rules/vector { Vector }

const meters_per_key = 5.0

live mark = plan.drawn.mark.point()
live rival_boat = regatta.clock.map(_ => regatta.rival_pose.at)
pub live words = layout.arrange(@mark, regatta.pose.at, @rival_boat)

// The mark comes last, so a turn that's just as near is taken first.
live grips = List.filled_by(plan.drawn.turns.size, turn => Grip.turn(turn)) + [Grip.mark]
live handles = @grips.map(grip => handle_of(grip))

fn handle_of(grip: Grip) -> Vector {
  match grip {
    :turn(turn) => plan.drawn.turns[turn].point()
    :mark => @mark
  }
}

fn press(point: Vector) {
  if stage.nearest_handle(@handles, point) is some(nearest) {
    plan.start_drag(@grips[nearest], point)
  } else if is_at_an_end(point) {
    explain_the_ends()
  } else if plan.is_full {
    toasts.show("A course has room for {course.most_turns} turns.")
  } else {
    plan.start_drag_of_new_turn(point)
  }

  if plan.grip is some(grip) { give_keys_to(grip) }
}

// The browser would focus whatever is drawn on top, which may not be what the press took hold of.
action give_keys_to(grip: Grip) {
  restart if running

  await next_draw()
  handle = match grip {
    :turn(turn) => document.get_element_by_id("turn-{turn}")
    :mark => document.get_element_by_id("mark")
  }

  if handle is some(element) { element.focus(prevent_scroll: true) }
}

fn release() {
  was_click_on_mark = plan.end_press()
  if was_click_on_mark { explain_the_ends() }
}

// A turn here would hide a leg of a few meters, which could cost a tack or strand the boat.
fn is_at_an_end(point: Vector) -> Bool {
  stage.nearest_handle([Vector {}, @mark], Spot.nearest(point).point()) is not none
}

fn explain_the_ends() {
  toasts.show("Your course already runs from the boat to the mark. Click open sea to add a turn.")
}

fn whereabouts(mark: Spot) -> Text {
  upwind = "{mark.upwind} meters upwind of the start"
  if mark.across == 0 { return upwind }
  "{upwind} and {mark.across.abs()} to the {figures.side(mark.across)}"
}

pub view Chart(children: view()) {
  <Stage
    label="A chart of the bay, with the mark {whereabouts(plan.drawn.mark)}"
    origin={Vector { x: 360.0, y: 490.0 }}
    handles={@handles}
    on.press={press(value)}
    on.move={plan.drag_to(value)}
    on.release={release()}
    on.mousedown={event.prevent_default()}
  >
    <Waves/>
    if regatta.clock is none { <Guides/> }
    <Beach/>
    <Scale/>
    <Stream current={plan.drawn.current}/>
    <TradeWind at={Vector { x: @words.wind_key.left + 13.0, y: @words.wind_key.top + 6.0 }}/>
    <Route legs={plan.legs}/>
    <Mark at={@mark} is_named={false}/>
    children()
    <NameTag name={@words.mark} text="the mark"/>
    if not regatta.is_running { <LegLabels legs={plan.legs} words={@words}/> }
    <MarkHandle/>

    // Adding or removing a turn renumbers the rest, and the focus mustn't pass to one of those.
    for i, spot in plan.drawn.turns key (i, plan.drawn.turns.size) {
      <TurnHandle turn={i} spot={spot}/>
    }
  </Stage>
}

// The guides are for the leg that's being dragged, or else the first bad one, or else the last.
fn guided_corner() -> Vector {
  points = plan.drawn.points()
  if plan.grip is some(:turn(turn)) { return points[turn] }
  plan.legs.first_where(leg => leg.seconds is none)?.from else points[points.size - 2]
}

// Where a run's heading goes in the race, which has the crew's trim and the board down.
pub fn guide_tracks(best: Trial, stream: Current) -> Tracks {
  survey.tracks_of(survey.best_trim(best.setting.heading.abs(), 100), stream)
}

view Guides() {
  <NoGoZone from={guided_corner()} edges={notebook.model.closest_tracks(plan.drawn.current)}/>
  if notebook.logbook.recommended() is some(best) {
    <Laylines from={guided_corner()} to={@mark} tracks={guide_tracks(best, plan.drawn.current)}/>
  }
}

// How far an arrow key moves a turn or the mark.
fn step_of(event: KeyEvent) -> Vector? {
  meters = if event.shift { 1.0 } else { meters_per_key }
  match event.key {
    "ArrowLeft" => Vector { x: -meters }
    "ArrowRight" => Vector { x: meters }
    "ArrowUp" => Vector { y: -meters }
    "ArrowDown" => Vector { y: meters }
    else => none
  }
}

view MarkHandle() {
  fn press_key(event: KeyEvent) {
    plan.nudge_mark(step_of(event) else return)
    event.prevent_default()
  }

  <circle
    id="mark"
    class="mark"
    cx={@mark.x}
    cy={@mark.y}
    r="11"
    role="button"
    tabindex="0"
    aria-label="The mark"
    aria-description="{whereabouts(plan.drawn.mark)}. The arrow keys move it, finely with Shift."
    on.keydown={press_key(event)}
  />
}

view TurnHandle(turn: Int, spot: Spot) {
  fn press_key(event: KeyEvent) {
    if event.key is "Delete" | "Backspace" {
      plan.remove(turn)
    } else {
      plan.nudge(turn, step_of(event) else return)
    }

    event.prevent_default()
  }

  <circle
    id="turn-{turn}"
    class="turn"
    class.selected={plan.selected == turn}
    cx={spot.point().x}
    cy={spot.point().y}
    r="11"
    role="button"
    tabindex="0"
    aria-label="Turn {turn + 1}"
    aria-description="{spot.upwind} m upwind, {spot.across} m across. The arrow keys move it, finely with Shift, and Delete removes it."
    on.focus={plan.select(turn)}
    on.keydown={press_key(event)}
  />
}

fn add_and_focus_turn() {
  plan.add_turn()
  if plan.selected is some(turn) { Window.focus("turn-{turn}") }
}

pub view ChartTools() {
  <button class="ghost small" disabled={plan.is_full} on.click={add_and_focus_turn()}>
    "Add turn"
  </button>
  <button
    class="ghost small"
    disabled={plan.selected is none}
    on.click={if plan.selected is some(turn) { plan.remove(turn) }}
  >
    "Remove turn"
  </button>
  <button class="ghost small" disabled={not plan.can_undo} on.click={plan.step_back()}>
    "Undo"
  </button>
  <button class="ghost small" disabled={plan.drawn.turns.is_empty()} on.click={plan.clear_turns()}>
    "Clear"
  </button>
}

pub view RaceSetup() {
  // The chapter can change while the slider is held, and then it's never let go.
  task end_drag_on_leaving {
    on_exit(() => plan.end_drag())
    await sleep(forever)
  }

  <Slider
    label="Current"
    shown={figures.current(plan.drawn.current)}
    min="-1"
    max="1"
    step="0.1"
    amount={current.drift(plan.drawn.current).x}
    on.slide={plan.slide_current(current.nearest(value))}
    on.settle={plan.end_drag()}
  />
  <div class="row">
    <label>
      <input
        type="checkbox"
        role="switch"
        checked={plan.drawn.rival_races_hard}
        on.change={plan.set_rival_races_hard(checked)}
      />
      "Iracema races hard"
    </label>
    <button
      class="ghost small"
      disabled={plan.drawn.is_usual_race()}
      on.click={plan.restore_usual_race()}
    >
      "Usual race"
    </button>
  </div>
}
