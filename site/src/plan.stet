// The race that the reader is setting and the course that she draws for it, which last through a
// reload.
import storage
import extra/undo
import ./notebook
import ./rules/course { Course, Spot }
import ./rules/current { Current }
import ./rules/timetable
import ./rules/vector { Vector }

live saved = storage.slot("jangada-course", Course {}, on.outside_change: forget_edits())

// The position of the turn that was last touched.
pub var selected: Int? = none

var history = undo.History<Course>.new()

// The course in the middle of a drag. It's saved at the end, so a whole drag is one step to undo.
var dragged: Course? = none

pub type Grip = turn(Int) | mark

// What's being dragged on the chart.
pub var grip: Grip? = none

pub live drawn = @dragged else @saved.value
pub live legs = @drawn.legs(notebook.model)
pub live finish = timetable.finish(@legs)
pub live is_full = @drawn.turns.size == course.most_turns
pub live can_undo = @history.can_undo()

// Takes hold of a turn, or of a new one at `point` if none is given.
pub fn start_drag(turn: Int?, point: Vector) {
  end_drag()
  var held = @drawn
  @selected = if turn is none { held.add(Spot.nearest(point)) } else { turn }
  @grip = @selected.map(position => Grip.turn(position))
  @dragged = held
}

pub fn start_mark_drag() {
  end_drag()
  @grip = :mark
  @dragged = @saved.value
}

pub fn drag(point: Vector) {
  handle = @grip else return
  if edit @dragged is some(held) {
    match handle {
      :turn(turn) => held.turns[turn] = Spot.nearest(point)
      :mark => held.mark = course.mark_nearest(point)
    }
  }
}

// A slider that comes back to where it began never says that it was let go, so that's no drag.
pub fn slide_current(current: Current) {
  if @grip is not none { end_drag() }
  next = Course { ..@saved.value, current }
  @dragged = if next == @saved.value { none } else { next }
}

pub fn end_drag() {
  @grip = none
  if @dragged.take() is some(dropped) { save(dropped) }
}

pub fn select(turn: Int) {
  if @grip is none { @selected = turn }
}

// Each of the changes below can come from a key in the middle of a drag, so it ends that first.

pub fn add_turn() {
  end_drag()
  var next = @drawn
  @selected = next.add_tack()
  save(next)
}

pub fn nudge(turn: Int, step: Vector) {
  end_drag()
  var next = @drawn
  next.turns[turn] = Spot.nearest(next.turns[turn].point() + step)
  save(next)
}

pub fn nudge_mark(step: Vector) {
  end_drag()
  save(Course { ..@drawn, mark: course.mark_nearest(@drawn.mark.point() + step) })
}

pub fn set_rival_races_hard(rival_races_hard: Bool) {
  end_drag()
  save(Course { ..@drawn, rival_races_hard })
}

pub fn restore_usual_race() {
  end_drag()
  save(Course { turns: @drawn.turns, rival_races_hard: false })
}

pub fn remove(turn: Int) {
  let_go()
  var next = @drawn
  _ = next.turns.remove(turn)
  save(next)
}

pub fn clear_turns() {
  let_go()
  save(Course { ..@drawn, turns: [] })
}

pub fn erase() {
  let_go()
  save(Course {})
}

pub fn step_back() {
  let_go()
  var earlier = copy @drawn
  if @history.undo(edit earlier) { @saved.set(earlier) }
}

fn let_go() {
  end_drag()
  @selected = none
}

// Saves a changed course, as one step to undo.
fn save(take next: Course) {
  if next == @saved.value { return }
  @history.record(@saved.value)
  @saved.set(next)
}

// Once another tab has changed the course, an undo or a drag from before would erase its work.
fn forget_edits() {
  @history.clear()
  @dragged = none
  @grip = none
  @selected = none
}
