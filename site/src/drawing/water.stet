// The surface of the sea.
import ../rules/vector { Vector }
import ./stage

const pixels_a_second_per_knot = 14.0

// Wavelets over the whole stage. Changing `shift` slides them past a boat that stays in place.
pub view Waves(shift: Vector = Vector {}) {
  <pattern
    id="waves"
    x={shift.x}
    y={shift.y}
    width="170"
    height="130"
    patternUnits="userSpaceOnUse"
  >
    <path
      class="wavelet"
      d="M14 24 q7 6 14 0 q7 6 14 0 M104 58 q6 5 12 0 M62 108 q6 5 12 0 q6 5 12 0"
    />
  </pattern>
  <rect
    x={-stage.width}
    y={-stage.height}
    width={2.0 * stage.width}
    height={2.0 * stage.height}
    fill="url(#waves)"
  />
}

// The sea as it looks from a boat that stays in the middle of the drawing. `velocity` is the
// boat's, in knots. The wake shows where it has really come from.
pub view MovingWater(velocity: Vector) {
  var shift = Vector {}

  live flow = velocity * -pixels_a_second_per_knot
  live wake = 55.0 * velocity.length()

  task slide {
    if Window.matches_media("(prefers-reduced-motion: reduce)") { return }
    var last_frame = await Window.next_frame()
    loop {
      now = await Window.next_frame()
      @shift += @flow * (min(now - last_frame, 50.0) / 1000.0)
      last_frame = now
    }
  }

  <Waves shift={@shift}/>
  <linearGradient id="wake" x2="0" y2="1">
    <stop offset="0" stop-color="#fff" stop-opacity="0.4"/>
    <stop offset="1" stop-color="#fff" stop-opacity="0"/>
  </linearGradient>
  <path
    fill="url(#wake)"
    transform="rotate({velocity.bearing()})"
    d="M-30 0 H30 L52 {@wake} H-52 Z"
  />
}
