// The race that the reader is setting and the course that she draws for it, which last through a
// reload. She changes them by a drag or by an edit, and each is one step to undo.
import storage
import extra/undo
import ./notebook
import ./rules/course { Course, Spot }
import ./rules/current { Current }
import ./rules/timetable
import ./rules/vector { Vector }

// A press that strays less than this from where it began is a click, and doesn't move the mark.
const click_slop = 5.0

// What a press on the chart can take hold of.
pub type Grip = turn(Int) | mark

// What's being dragged, and how far it has got. None of it is saved until the drag ends.
type Drag = on_chart(grip: Grip, draft: Course) | on_slider(current: Current)

live saved = storage.slot("jangada-course", Course {}, on.outside_change: forget_edits())
var history = undo.History<Course>.new()

// The position of the turn that was last touched.
pub var selected: Int? = none

var drag: Drag? = none

// Where the mark was pressed, for as long as that may be a click. It's apart from the drag, since
// a key can end that while the pointer is still down.
var mark_pressed_at: Vector? = none

pub live grip: Grip? = if @drag is some(:on_chart(held, _)) { held } else { none }

pub live drawn = match @drag {
  some(:on_chart(_, draft)) => draft
  some(:on_slider(current)) => Course { ..@saved.value, current }
  none => @saved.value
}

pub live legs = @drawn.legs(notebook.model)
pub live finish = timetable.finish(@legs)
pub live is_full = @drawn.turns.size == course.most_turns
pub live can_undo = @history.can_undo()

// Takes hold of what was pressed at `point`.
pub fn start_drag(held: Grip, point: Vector) {
  draft = settled_course()
  @drag = :on_chart(held, draft)
  match held {
    :turn(turn) => @selected = turn
    :mark => @mark_pressed_at = point
  }
}

// Adds a turn and takes hold of it. The course must have room for one.
pub fn start_drag_of_new_turn(point: Vector) {
  var draft = settled_course()
  turn = draft.add(Spot.nearest(point)) else panic("the course is full")
  @drag = :on_chart(:turn(turn), draft)
  @selected = turn
}

pub fn drag_to(point: Vector) {
  if @mark_pressed_at is some(pressed) and (point - pressed).length() < click_slop { return }
  @mark_pressed_at = none
  if edit @drag is some(:on_chart(held, draft)) {
    match held {
      :turn(turn) => draft.turns[turn] = Spot.nearest(point)
      :mark => draft.mark = course.mark_nearest(point)
    }
  }
}

// Ends a press on the chart, and returns whether it was only a click on the mark.
pub fn end_press() -> Bool {
  end_drag()
  @mark_pressed_at.take() is not none
}

// A slider that comes back to where it began never says that it was let go, so that's no drag.
pub fn slide_current(current: Current) {
  if @grip is not none { end_drag() }
  @drag = if current == @saved.value.current { none } else { :on_slider(current) }
}

pub fn end_drag() {
  if @drag is none { return }
  dropped = @drawn
  @drag = none
  save(dropped)
}

pub fn select(turn: Int) {
  if @grip is none { @selected = turn }
}

pub fn add_turn() { @selected = change(it => it.add_tack()) }

pub fn nudge(turn: Int, step: Vector) {
  change(it => it.turns[turn] = Spot.nearest(it.turns[turn].point() + step))
}

pub fn nudge_mark(step: Vector) {
  change(it => it.mark = course.mark_nearest(it.mark.point() + step))
}

pub fn set_rival_races_hard(races_hard: Bool) { change(it => it.rival_races_hard = races_hard) }

pub fn restore_usual_race() { change(it => it = Course { turns: it.turns }) }

pub fn remove(turn: Int) {
  _ = change(it => it.turns.remove(turn))
  @selected = none
}

pub fn clear_turns() {
  change(it => it.turns.clear())
  @selected = none
}

pub fn erase() {
  change(it => it = Course {})
  @selected = none
}

pub fn step_back() {
  var earlier = settled_course()
  if @history.undo(edit earlier) { @saved.set(earlier) }
  @selected = none
}

// Makes an edit, and returns the closure's result.
fn change<R: Owned>(make_edit: fn(edit Course) -> R) -> R {
  var next = settled_course()
  outcome = make_edit(edit next)
  save(next)
  outcome
}

// The course that an edit, an undo or a new drag starts from. A key or a second finger can bring
// one of those in the middle of a drag, which then ends where it had got to.
fn settled_course() -> Course {
  end_drag()
  @saved.value
}

// Saves a changed course, as one step to undo.
fn save(take next: Course) {
  if next == @saved.value { return }
  @history.record(@saved.value)
  @saved.set(next)
}

// Once another tab has changed the course, an undo or a drag from before would erase its work.
fn forget_edits() {
  @history.clear()
  @drag = none
  @selected = none
}
