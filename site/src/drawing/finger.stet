// How the drawings and the sliders tell what a finger means to do. One that has just landed may
// only be scrolling the page, so it changes nothing until it takes hold, by a tap or by a drag.
import browser
import ../rules/vector { Vector }

// By the time that a finger has gone this many pixels, the browser has decided whether to scroll.
const tap_slop = 15.0

pub type Intent = undecided | holding | scrolling

// A finger that lands on a handle drags it, in any direction. But one that stops the page gliding
// from a swipe is part of scrolling, which the browser shows by not letting it be prevented.
pub fn on_landing(touch: TouchEvent, is_on_a_handle: Bool = false) -> Intent {
  if not touch.cancelable { return :scrolling }
  if is_on_a_handle { :holding } else { :undecided }
}

// An undecided finger takes hold by setting off sideways. If it goes up or down, the browser
// scrolls, and cancels its press.
pub fn on_moving(landing: PointerEvent, now: PointerEvent) -> Intent {
  gone = travel(landing, now)
  if gone.x.abs() <= max(tap_slop, gone.y.abs()) { :undecided } else { :holding }
}

// An undecided finger that lifts near where it landed has tapped, which takes hold and lets go.
pub fn on_lifting(landing: PointerEvent, now: PointerEvent) -> Intent {
  if travel(landing, now).length() <= tap_slop { :holding } else { :scrolling }
}

// How far a pointer has gone across the screen, in pixels.
fn travel(from: PointerEvent, to: PointerEvent) -> Vector {
  Vector { x: to.client_x - from.client_x, y: to.client_y - from.client_y }
}
