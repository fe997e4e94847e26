// The patch of sea that each chapter draws on, and the dragging of things across it.
import browser
import ../rules/vector { Vector }
import ./frame

pub const width = 720.0
pub const height = 600.0

// A press this near a handle takes hold of it, which leaves room for a finger on a phone.
const reach = 40.0

// By the time that a finger has gone this many pixels, the browser has decided whether to scroll.
const tap_slop = 15.0

// `origin` is where (0, 0) lies, from the top left corner. The `handles` that can be dragged, and
// the points that the handlers get, are measured from there. One pointer drags at a time, and a
// drag that's interrupted is released where it had got to. No handler hears of a swipe that
// scrolls.
pub view Stage(
  label: Str,
  origin: Vector,
  handles: List<Vector>,
  on.press: Vector,
  on.move: Vector,
  on.release,
  children: view(),
  ...svg,
) {
  var pointer: Int? = none

  // How a finger came down, for as long as it may turn out to be scrolling.
  var undecided: PointerEvent? = none

  live is_held = @pointer is not none and @undecided is none

  fn place(event: PointerEvent) -> Vector {
    Vector { x: event.x, y: event.y } * (width / event.width) - origin
  }

  fn press(event: PointerEvent) {
    if event.button != 0 or (@pointer is not none and @pointer != event.id) { return }
    @pointer = event.id
    frame.pin()
    if event.touch { @undecided = event } else { on.press(place(event)) }
  }

  fn take_hold(landing: PointerEvent) {
    @undecided = none
    on.press(place(landing))
  }

  // This follows a finger's press, and is the page's one chance to keep it from scrolling.
  fn claim_touch(touch: TouchEvent) {
    if @undecided is some(landing) {
      if catches_page(touch) {
        let_go(landing)
      } else if nearest_handle(handles, place(landing)) is not none {
        take_hold(landing)
      }
    }

    if @is_held { touch.prevent_default() }
  }

  fn move(event: PointerEvent) {
    if @pointer != event.id { return }
    if @undecided is some(landing) {
      gone = travel(landing, event)
      if gone.x.abs() <= max(tap_slop, gone.y.abs()) { return }
      take_hold(landing)
    }

    on.move(place(event))
  }

  fn lift(event: PointerEvent) {
    if @pointer != event.id { return }
    if @undecided is some(landing) and travel(landing, event).length() <= tap_slop {
      take_hold(landing)
    }

    let_go(event)
  }

  fn let_go(event: PointerEvent) {
    if @pointer != event.id { return }
    @pointer = none
    if @undecided.take() is none {
      frame.unpin_in_place()
      on.release()
    } else {
      frame.unpin()
    }
  }

  // A key or a second finger can change the chapter in the middle of a drag.
  task let_go_on_leaving {
    on_exit(() => if @is_held { release_once_gone() })
    await sleep(forever)
  }

  // Once the view has gone, its handler only runs if it's awaited.
  action release_once_gone() {
    skip if running

    await on.release()
  }

  <svg
    class="stage"
    viewBox="{-origin.x} {-origin.y} {width} {height}"
    role="group"
    aria-label={label}
    on.mount={element.on_touchstart(touch => claim_touch(touch), passive: false)}
    on.pointerdown={press(event)}
    on.pointermove={move(event)}
    on.pointerup={lift(event)}
    on.pointercancel={let_go(event)}
    ...
  >
    children()
  </svg>
}

// Whether a finger has landed while the page is still gliding from a swipe. That's part of
// scrolling, which the browser shows by not letting it be prevented.
pub fn catches_page(touch: TouchEvent) -> Bool { not touch.cancelable }

// How far a pointer has gone across the screen, in pixels.
fn travel(from: PointerEvent, to: PointerEvent) -> Vector {
  Vector { x: to.client_x - from.client_x, y: to.client_y - from.client_y }
}

// Which of the handles a press takes hold of, if any. The first wins a tie.
pub fn nearest_handle(handles: [Vector], point: Vector) -> Int? {
  var nearest: Int? = none, least = reach
  for i, handle in handles {
    distance = (handle - point).length()
    if distance < least { (nearest, least) = (i, distance) }
  }

  nearest
}
