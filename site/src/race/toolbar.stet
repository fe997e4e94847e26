// The buttons that edit the course.
import ../plan

fn add_and_focus_turn() {
  plan.add_turn()
  if plan.selected is some(turn) { Window.focus("turn-{turn}") }
}

pub view Toolbar() {
  <button class="ghost small" disabled={plan.is_full} on.click={add_and_focus_turn()}>
    "Add turn"
  </button>
  <button
    class="ghost small"
    disabled={plan.selected is none}
    on.click={if plan.selected is some(turn) { plan.remove(turn) }}
  >
    "Remove turn"
  </button>
  <button class="ghost small" disabled={not plan.can_undo} on.click={plan.step_back()}>
    "Undo"
  </button>
  <button class="ghost small" disabled={plan.drawn.turns.is_empty()} on.click={plan.clear_turns()}>
    "Clear"
  </button>
}
