// The patch of sea that each chapter draws on, and the dragging of things across it.
import browser
import ../rules/vector { Vector }
import ./finger { Intent }
import ./frame

pub const width = 720.0
pub const height = 600.0

// A press this near a handle takes hold of it, which leaves room for a finger on a phone.
const reach = 40.0

// The mouse takes hold as soon as it's pressed, and a finger by the rules in finger.stet.
type Press = idle | undecided(landing: PointerEvent) | holding(pointer: Int)

fn Press.is_by(self, event: PointerEvent) -> Bool {
  match self {
    :idle => false
    :undecided(landing) => landing.id == event.id
    :holding(pointer) => pointer == event.id
  }
}

// Only the main button begins a press, and not while another pointer has one.
fn Press.admits(self, event: PointerEvent) -> Bool {
  event.button == 0 and (self is :idle or @is_by(event))
}

// `origin` is where (0, 0) lies, from the top left corner. The `handles` that can be dragged, and
// the points that the handlers get, are measured from there. One pointer drags at a time, and a
// drag that's interrupted is released where it had got to. No handler hears of a swipe that
// scrolls.
pub view Stage(
  label: Str,
  origin: Vector,
  handles: List<Vector>,
  on.press: Vector,
  on.move: Vector,
  on.release,
  children: view(),
  ...svg,
) {
  var press = Press.idle

  fn place(event: PointerEvent) -> Vector {
    Vector { x: event.x, y: event.y } * (width / event.width) - origin
  }

  // Acts on what the pointer that came down at `landing` has shown that it means to do.
  fn follow(intent: Intent, landing: PointerEvent) {
    match intent {
      :undecided => @press = :undecided(landing)
      :holding => {
        @press = :holding(landing.id)
        on.press(place(landing))
      }
      :scrolling => {
        @press = :idle
        frame.unpin()
      }
    }
  }

  fn land(event: PointerEvent) {
    if not @press.admits(event) { return }
    frame.pin()
    follow(if event.touch { :undecided } else { :holding }, event)
  }

  // This follows a finger's landing, and is the page's one chance to keep it from scrolling.
  fn claim_touch(touch: TouchEvent) {
    if @press is :undecided(landing) {
      is_on_a_handle = nearest_handle(handles, place(landing)) is not none
      follow(finger.on_landing(touch, is_on_a_handle: is_on_a_handle), landing)
    }

    if @press is :holding(_) { touch.prevent_default() }
  }

  fn move(event: PointerEvent) {
    if not @press.is_by(event) { return }
    if @press is :undecided(landing) { follow(finger.on_moving(landing, event), landing) }
    if @press is :holding(_) { on.move(place(event)) }
  }

  fn lift(event: PointerEvent) {
    if not @press.is_by(event) { return }
    if @press is :undecided(landing) { follow(finger.on_lifting(landing, event), landing) }
    if @press is :holding(_) { release() }
  }

  fn cancel(event: PointerEvent) {
    if not @press.is_by(event) { return }
    if @press is :undecided(landing) { follow(:scrolling, landing) } else { release() }
  }

  fn release() {
    @press = :idle
    frame.unpin_in_place()
    on.release()
  }

  // A key or a second finger can change the chapter in the middle of a drag.
  task release_on_leaving {
    on_exit(() => if @press is :holding(_) { release_once_gone() })
    await sleep(forever)
  }

  // Once the view has gone, its handler only runs if it's awaited.
  action release_once_gone() {
    skip if running

    await on.release()
  }

  <svg
    class="stage"
    viewBox="{-origin.x} {-origin.y} {width} {height}"
    role="group"
    aria-label={label}
    on.mount={element.on_touchstart(touch => claim_touch(touch), passive: false)}
    on.pointerdown={land(event)}
    on.pointermove={move(event)}
    on.pointerup={lift(event)}
    on.pointercancel={cancel(event)}
    ...
  >
    children()
  </svg>
}

// Which of the handles a press takes hold of, if any. The first wins a tie.
pub fn nearest_handle(handles: [Vector], point: Vector) -> Int? {
  var nearest: Int? = none, least = reach
  for i, handle in handles {
    distance = (handle - point).length()
    if distance < least { (nearest, least) = (i, distance) }
  }

  nearest
}
