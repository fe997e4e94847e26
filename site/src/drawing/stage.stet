// The patch of sea that each chapter draws on, and the dragging of things across it.
import ../rules/vector { Vector }
import ./frame

const width = 720.0
const height = 600.0

// A press this near a handle takes hold of it, which leaves room for a finger on a phone.
const reach = 40.0

// `origin` is where (0, 0) lies, from the top left corner. The handlers get points that are
// measured from there. One pointer drags at a time, and a drag that's interrupted is released where
// it had got to.
pub view Stage(
  label: Str,
  origin: Vector,
  on.press: Vector,
  on.move: Vector,
  on.release,
  children: view(),
) {
  var pointer: Int? = none

  fn place(event: PointerEvent) -> Vector {
    Vector { x: event.x, y: event.y } * (width / event.width) - origin
  }

  fn press(event: PointerEvent) {
    if event.button != 0 or (@pointer is not none and @pointer != event.id) { return }
    @pointer = event.id
    frame.pin()
    on.press(place(event))
  }

  fn let_go(event: PointerEvent) {
    if @pointer != event.id { return }
    @pointer = none
    frame.unpin()
    on.release()
  }

  // A key or a second finger can change the chapter in the middle of a drag.
  task let_go_on_leaving {
    on_exit(() => if @pointer is not none { release_once_gone() })
    await sleep(forever)
  }

  // Once the view has gone, its handler only runs if it's awaited.
  action release_once_gone() {
    skip if running

    await on.release()
  }

  <svg
    class="stage"
    viewBox="{-origin.x} {-origin.y} {width} {height}"
    role="group"
    aria-label={label}
    on.pointerdown={press(event)}
    on.pointermove={if @pointer == event.id { on.move(place(event)) }}
    on.pointerup={let_go(event)}
    on.pointercancel={let_go(event)}
  >
    children()
  </svg>
}

// Which of the handles a press takes hold of, if any. The first wins a tie.
pub fn nearest_handle(handles: [Vector], point: Vector) -> Int? {
  var nearest: Int? = none, least = reach
  for i, handle in handles {
    distance = (handle - point).length()
    if distance < least { (nearest, least) = (i, distance) }
  }

  nearest
}

// Wavelets over the whole stage. Changing `shift` slides them past a boat that stays in place.
pub view Waves(shift: Vector = Vector {}) {
  <pattern
    id="waves"
    x={shift.x}
    y={shift.y}
    width="170"
    height="130"
    patternUnits="userSpaceOnUse"
  >
    <path
      class="wavelet"
      d="M14 24 q7 6 14 0 q7 6 14 0 M104 58 q6 5 12 0 M62 108 q6 5 12 0 q6 5 12 0"
    />
  </pattern>
  <rect x={-width} y={-height} width={2.0 * width} height={2.0 * height} fill="url(#waves)"/>
}

// The buoy to sail to.
pub view Mark(at: Vector, is_named: Bool = true) {
  <g transform="translate({at.x} {at.y})">
    <circle class="shading" r="20"/>
    <path class="flag" d="M0 0 V-34 L20 -27 L0 -20"/>
    <circle class="flag" r="9"/>
    if is_named { <text x="-14" y="-26" text-anchor="end">"the mark"</text> }
  </g>
}

// The `points` of a polyline or a polygon.
pub fn points_text(points: [Vector]) -> Text {
  points.map(point => "{point.x.to_fixed(1)},{point.y.to_fixed(1)}").join(" ")
}
