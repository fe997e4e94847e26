// The turns and the mark as things that can have the focus, and the keys that move them.
import browser
import ../figures
import ../plan { Grip }
import ../rules/course { Spot }
import ../rules/vector { Vector }

const meters_per_key = 5.0

// The browser would focus whatever is drawn on top, which may not be what the press took hold of.
pub action give_to(grip: Grip) {
  restart if running

  await next_draw()
  handle = match grip {
    :turn(turn) => document.get_element_by_id("turn-{turn}")
    :mark => document.get_element_by_id("mark")
  }

  if handle is some(element) { element.focus(prevent_scroll: true) }
}

// How far an arrow key moves a turn or the mark.
fn step_of(event: KeyEvent) -> Vector? {
  meters = if event.shift { 1.0 } else { meters_per_key }
  match event.key {
    "ArrowLeft" => Vector { x: -meters }
    "ArrowRight" => Vector { x: meters }
    "ArrowUp" => Vector { y: -meters }
    "ArrowDown" => Vector { y: meters }
    else => none
  }
}

pub view Handles() {
  <MarkHandle spot={plan.drawn.mark}/>

  // Adding or removing a turn renumbers the rest, and the focus mustn't pass to one of those.
  for i, spot in plan.drawn.turns key (i, plan.drawn.turns.size) {
    <TurnHandle turn={i} spot={spot}/>
  }
}

view MarkHandle(spot: Spot) {
  fn press_key(event: KeyEvent) {
    plan.nudge_mark(step_of(event) else return)
    event.prevent_default()
  }

  <circle
    id="mark"
    class="mark"
    cx={spot.point().x}
    cy={spot.point().y}
    r="11"
    role="button"
    tabindex="0"
    aria-label="The mark"
    aria-description="{figures.whereabouts(spot)}. The arrow keys move it, finely with Shift."
    on.keydown={press_key(event)}
  />
}

view TurnHandle(turn: Int, spot: Spot) {
  fn press_key(event: KeyEvent) {
    if event.key is "Delete" | "Backspace" {
      plan.remove(turn)
    } else {
      plan.nudge(turn, step_of(event) else return)
    }

    event.prevent_default()
  }

  <circle
    id="turn-{turn}"
    class="turn"
    class.selected={plan.selected == turn}
    cx={spot.point().x}
    cy={spot.point().y}
    r="11"
    role="button"
    tabindex="0"
    aria-label="Turn {turn + 1}"
    aria-description="{spot.upwind} m upwind, {spot.across} m across. The arrow keys move it, finely with Shift, and Delete removes it."
    on.focus={plan.select(turn)}
    on.keydown={press_key(event)}
  />
}
