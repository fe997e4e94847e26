// The course that the reader is drawing.
import extra/undo
import ./notebook
import ./rules/course { Course, Spot }
import ./rules/timetable
import ./rules/vector { Vector }

pub var drawn = Course {}

// The position of the turn that was last touched.
pub var selected: Int? = none

var history = undo.History<Course>.new()

// This is the course from before the present drag, so that a whole drag is one step to undo.
var before_drag: Course? = none

pub live legs = @drawn.legs(notebook.model)
pub live finish = timetable.finish(@legs)
pub live is_full = @drawn.turns.size == course.most_turns
pub live is_dragging = @before_drag is not none
pub live can_undo = @history.can_undo()

// Takes hold of a turn, or of a new one at `point` if none is given.
pub fn start_drag(turn: Int?, point: Vector) {
  end_drag()
  @before_drag = @drawn
  @selected = if turn is none { @drawn.add(Spot.nearest(point)) } else { turn }
}

pub fn drag(point: Vector) {
  if @is_dragging and @selected is some(turn) { @drawn.turns[turn] = Spot.nearest(point) }
}

pub fn end_drag() {
  if @before_drag.take() is some(before) and before != @drawn { @history.record(before) }
}

pub fn select(turn: Int) {
  if not @is_dragging { @selected = turn }
}

// Each of the changes below can come from a key in the middle of a drag, so it ends that first.

// Adds a turn on the far side from the last one, at an angle that can be sailed.
pub fn add_turn() {
  end_drag()
  last = @drawn.turns.last()?.point() else Vector {}
  across = if last.x > 0.0 { -200.0 } else { 200.0 }
  spot = Spot.nearest(Vector { x: across, y: last.y - (across - last.x).abs() / 2.0 })

  @history.record(@drawn)
  @selected = @drawn.add(spot)
}

pub fn nudge(turn: Int, step: Vector) {
  end_drag()
  @history.change(edit @drawn, it => it.turns[turn] = Spot.nearest(it.turns[turn].point() + step))
}

pub fn remove(turn: Int) {
  let_go()
  @history.change(edit @drawn, it => _ = it.turns.remove(turn))
}

pub fn clear() {
  let_go()
  @history.change(edit @drawn, it => it.turns.clear())
}

pub fn step_back() {
  let_go()
  @history.undo(edit @drawn)
}

fn let_go() {
  end_drag()
  @selected = none
}
