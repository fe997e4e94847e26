// The course that the reader is drawing, which lasts through a reload.
import storage
import extra/undo
import ./notebook
import ./rules/course { Course, Spot }
import ./rules/timetable
import ./rules/vector { Vector }

live saved = storage.slot("jangada-course", Course {}, on.outside_change: forget_edits())

// The position of the turn that was last touched.
pub var selected: Int? = none

var history = undo.History<Course>.new()

// The course in the middle of a drag. It's saved at the end, so a whole drag is one step to undo.
var dragged: Course? = none

pub live drawn = @dragged else @saved.value
pub live legs = @drawn.legs(notebook.model)
pub live finish = timetable.finish(@legs)
pub live is_full = @drawn.turns.size == course.most_turns
pub live is_dragging = @dragged is not none
pub live can_undo = @history.can_undo()

// Takes hold of a turn, or of a new one at `point` if none is given.
pub fn start_drag(turn: Int?, point: Vector) {
  end_drag()
  var held = @drawn
  @selected = if turn is none { held.add(Spot.nearest(point)) } else { turn }
  @dragged = held
}

pub fn drag(point: Vector) {
  turn = @selected else return
  if edit @dragged is some(held) { held.turns[turn] = Spot.nearest(point) }
}

pub fn end_drag() {
  if @dragged.take() is some(dropped) { save(dropped) }
}

pub fn select(turn: Int) {
  if not @is_dragging { @selected = turn }
}

// Each of the changes below can come from a key in the middle of a drag, so it ends that first.

pub fn add_turn() {
  end_drag()
  var next = @drawn
  @selected = next.add_tack()
  save(next)
}

pub fn nudge(turn: Int, step: Vector) {
  end_drag()
  var next = @drawn
  next.turns[turn] = Spot.nearest(next.turns[turn].point() + step)
  save(next)
}

pub fn remove(turn: Int) {
  let_go()
  var next = @drawn
  _ = next.turns.remove(turn)
  save(next)
}

pub fn clear() {
  let_go()
  save(Course {})
}

pub fn step_back() {
  let_go()
  var earlier = copy @drawn
  if @history.undo(edit earlier) { @saved.set(earlier) }
}

fn let_go() {
  end_drag()
  @selected = none
}

// Saves a changed course, as one step to undo.
fn save(take next: Course) {
  if next == @saved.value { return }
  @history.record(@saved.value)
  @saved.set(next)
}

// Once another tab has changed the course, an undo or a drag from before would erase its work.
fn forget_edits() {
  @history.clear()
  @dragged = none
  @selected = none
}
