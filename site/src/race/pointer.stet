// What a press on the chart does, with the mouse or a finger.
import widgets/toasts
import ../drawing/stage
import ../plan { Grip }
import ../rules/course { Spot }
import ../rules/vector { Vector }
import ./keys

// The mark comes last, so a turn that's just as near is taken first.
live grips = List.filled_by(plan.drawn.turns.size, turn => Grip.turn(turn)) + [Grip.mark]
pub live handles = @grips.map(grip => handle_of(grip))

fn handle_of(grip: Grip) -> Vector {
  match grip {
    :turn(turn) => plan.drawn.turns[turn].point()
    :mark => plan.drawn.mark.point()
  }
}

pub fn press(point: Vector) {
  if stage.nearest_handle(@handles, point) is some(nearest) {
    plan.start_drag(@grips[nearest], point)
  } else if is_at_an_end(point) {
    explain_the_ends()
  } else if plan.is_full {
    toasts.show("A course has room for {course.most_turns} turns.")
  } else {
    plan.start_drag_of_new_turn(point)
  }

  if plan.grip is some(grip) { keys.give_to(grip) }
}

pub fn release() {
  was_click_on_mark = plan.end_press()
  if was_click_on_mark { explain_the_ends() }
}

// A turn here would hide a leg of a few meters, which could cost a tack or strand the boat.
fn is_at_an_end(point: Vector) -> Bool {
  stage.nearest_handle([Vector {}, plan.drawn.mark.point()], Spot.nearest(point).point())
    is not none
}

fn explain_the_ends() {
  toasts.show("Your course already runs from the boat to the mark. Click open sea to add a turn.")
}
