// A jangada from above. At size 1 it's 100 long, with its middle at the origin and its bow up.
import ../rules/boat { Run }
import ../rules/sail { Shape, Sheet }
import ../rules/vector { Vector, toward }

const mast_forward = 22.0
const boom_length = 60.0

// `side` is 1 if the sail hangs to the right, and -1 if it hangs to the left.
pub data Rig { heading: F64, side: F64, sheet: F64, shape: Shape }

pub fn Rig.of(run: Run) -> Rig {
  heading = F64(run.setting.heading)
  Rig {
    heading,
    side: boat.leeward_side(heading),
    sheet: F64(run.setting.sheet),
    shape: run.shape(),
  }
}

pub fn Rig.mast(self, size: F64) -> Vector { toward(@heading, mast_forward * size) }

pub fn Rig.boom_end(self, size: F64) -> Vector {
  @mast(size) + toward(@heading + 180.0 - @side * @sheet, boom_length * size)
}

// The sheet that comes nearest to pointing the boom along a bearing.
pub fn Rig.sheet_for(self, bearing: F64) -> Sheet {
  out = (@side * (@heading - bearing)).floor_mod(360.0) - 180.0
  out.round().to_int_clamped(sail.tightest, sail.loosest)
}

pub view Jangada(rig: Rig, size: F64, at: Vector = Vector {}, stripe: Literal = "#d9532c") {
  <g
    class="jangada"
    transform="translate({at.x} {at.y}) rotate({rig.heading}) scale({rig.side * size} {size})"
  >
    <Raft/>
    <g class="sail" transform="translate(0 {-mast_forward}) rotate({-rig.sheet})">
      if rig.shape == :flapping {
        <path class="cloth flapping" d="M0 0 Q12 9 3 20 T4 40 T0 60 Q-9 51 -3 41 T-4 20 T0 0"/>
      } else {
        <g transform="scale({if rig.shape == :stalled { 0.7 } else { 1.0 }} 1)">
          <path class="cloth" d="M0 0 C30 6 24 38 0 60 Z"/>
          <path fill={stripe} d="M0 0 C21 8 17 38 0 60 C11 38 14 10 0 0"/>
        </g>
      }
      <path class="spar" d="M0 0 V{boom_length}"/>
      <circle class="fitting" r="2.4"/>
    </g>
  </g>
}

// Six logs, with a bench for the mast, a slot for the board, and the helm's bench and steering oar.
view Raft() {
  <path class="foam" d="M0 -54 Q17 -50 18 -26 V50 H-18 V-26 Q-17 -50 0 -54"/>
  for i, bow in [-39, -46, -50, -50, -46, -39] key i {
    <rect
      class="log"
      class.darker={i % 2 == 0}
      x={i * 5 - 15}
      y={bow}
      width="5"
      height={48 - bow}
      rx="2.5"
      ry="6"
    />
  }
  <path class="lashing" d="M-15 -33 H15 M-15 16 H15 M-15 42 H15"/>
  <rect class="bench" x="-17" y="-24.5" width="34" height="5" rx="1"/>
  <rect class="bench" x="-16" y="31" width="32" height="6" rx="1"/>
  <rect class="fitting" x="-1.2" y="-13" width="2.4" height="15" rx="1"/>
  <path class="spar" d="M-3 36 L1 60"/>
  <ellipse class="shirt" cx="-8" cy="34" rx="4" ry="6.5"/>
  <circle class="hat" cx="-8.5" cy="34" r="4.3"/>
  <circle class="hat" cx="-8.5" cy="34" r="2"/>
}
