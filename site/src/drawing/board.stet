// An inset that shows the raft from the side, so that the centerboard's depth can be seen.
import ../rules/boat { Board }
import ../rules/vector { Vector }

// The slot in the raft is at the waterline, and this is how far the board travels through it.
const slot = Vector { x: -285.0, y: -197.0 }
const travel = 54.0

pub fn tip(board: Board) -> Vector { slot + Vector { y: 6.0 + travel * F64(board) / 100.0 } }

pub fn depth_at(point: Vector) -> Board {
  (100.0 * (point.y - tip(0).y) / travel).round().to_int_clamped(0, 100)
}

pub view BoardInset(board: Board) {
  <g transform="translate({slot.x} {slot.y})">
    <rect class="sky" x="-63" y="-76" width="126" height="164" rx="10"/>
    <path class="water" d="M-63 0 H63 V78 q0 10 -10 10 H-53 q-10 0 -10 -10 Z"/>
    <path
      class="board"
      transform="translate(0 {tip(board).y - slot.y})"
      d="M-10 -74 H10 V-14 Q8 0 -10 0 Z"
    />
    <path class="hull" d="M-54 -7 H34 Q48 -8 56 -14 Q50 5 32 6 H-52 Z"/>
    <path class="mast" d="M28 -7 Q31 -40 24 -75 M-42 -20 L-59 14"/>
    <text y="104" text-anchor="middle">"board"</text>
  </g>
}
