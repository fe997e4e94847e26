// Arrows, the handles that drag them, and their labels.
import ../rules/boat
import ../rules/vector { Vector }

// A quantity has one color wherever it's shown. The colors are in style.css.
pub type Ink = plain | motion | felt | drive | slip

pub view Arrow(
  ink: Ink,
  to: Vector,
  from: Vector = Vector {},
  is_dashed: Bool = false,
  is_bold: Bool = false,
) {
  live span = to - from

  // A short arrow has a smaller head, so that the head never pokes out behind the tail.
  live head = min(if is_bold { 28.0 } else { 20.0 }, @span.length())
  live neck = to - vector.toward(@span.bearing(), @head * 0.7)

  <g class="arrow ink-{ink.name}" class.dashed={is_dashed} class.bold={is_bold}>
    <line x1={from.x} y1={from.y} x2={@neck.x} y2={@neck.y}/>
    <path
      d="M0 0 L9 20 L0 16 L-9 20 Z"
      transform="translate({to.x} {to.y}) rotate({@span.bearing()}) scale({@head / 20.0})"
    />
  </g>
}

pub view Handle(ink: Ink, at: Vector) {
  <circle class="handle ink-{ink.name}" cx={at.x} cy={at.y} r="19"/>
}

// Words that sit `gap` from a point, in the direction of `away`.
pub view Label(ink: Ink, text: Str, at: Vector, away: Vector, gap: F64 = 18.0) {
  live direction = vector.toward(away.bearing(), 1.0)
  live place = at + @direction * gap

  <text
    class="ink-{ink.name}"
    x={@place.x}
    y={@place.y}
    text-anchor={
      if @direction.x > 0.4 { "start" } else if @direction.x < -0.4 { "end" } else { "middle" }
    }
  >
    {text}
  </text>
}

// Streaks of air that blow toward the origin from a bearing, between two distances.
pub view Breeze(ink: Ink, from: F64, near: F64, far: F64) {
  <g class="breeze ink-{ink.name}" transform="rotate({from})">
    for lane in [-2, -1, 0, 1, 2] {
      <path d="M{lane * 20} {-far + F64(lane.abs() * 23 % 30)} V{-near}"/>
    }
  </g>
}

// The steady wind from the top of the drawing, as a key in a corner.
pub view TradeWind(at: Vector) {
  <g class="trade-wind" transform="translate({at.x} {at.y})">
    <path d="M0 0 V44 m-8 -11 l8 11 l8 -11"/>
    <text x="16" y="10">"true wind"</text>
    <text x="16" y="34">"{boat.trade_wind} kn"</text>
  </g>
}
