// The buoy to sail to.
import ../rules/vector { Vector }

pub view Mark(at: Vector, is_named: Bool = true) {
  <g transform="translate({at.x} {at.y})">
    <circle class="shading" r="20"/>
    <path class="flag" d="M0 0 V-34 L20 -27 L0 -20"/>
    <circle class="flag" r="9"/>
    if is_named { <text x="-14" y="-26" text-anchor="end">"the mark"</text> }
  </g>
}
