// The racing area, at one pixel to the meter.
import ../figures
import ../rules/boat
import ../rules/current { Current, drift }
import ../rules/replay { Pose }
import ../rules/sail
import ../rules/survey { Tracks }
import ../rules/timetable { Leg }
import ../rules/vector { Vector, toward }
import ./arrows { Ink }
import ./jangada { Jangada, Rig }
import ./polyline { points_text }

const beyond_the_edge = 1500.0
const scale_meters = 100

pub view Beach() {
  <path class="shallows" d="M-360 44 Q-200 26 -40 46 T360 36 V120 H-360 Z"/>
  <path class="sand" d="M-370 70 Q-220 52 -60 70 T370 60 V120 H-370 Z"/>
  for x in [-320, -280, -215, -170] {
    <g class="palm" transform="translate({x} {90 + x % 7}) rotate({x})">
      for frond in 0..7 {
        <path transform="rotate({frond * 51})" d="M0 0 Q10 -7 20 0 Q10 2 0 0"/>
      }
    </g>
  }
}

// It lies on the sand, where no leg or label can cover it.
pub view Scale() {
  <g class="scale" transform="translate(-90 90)">
    <path d="M0 -7 V7 M0 0 H{scale_meters} M{scale_meters} -7 V7"/>
    <text x={scale_meters + 10}>"{scale_meters} m"</text>
  </g>
}

// Arrows on the water that grow with the current, and a key to them on the sand.
pub view Stream(current: Current) {
  live knots = drift(current).x
  live side = if current < 0 { -1 } else { 1 }

  if current != 0 {
    for row in 0..4 {
      for column in 0..4 {
        <path
          class="stream"
          transform="translate({column * 170 + row % 2 * 85 - 298} {-45 - row * 110}) scale({@side} 1)"
          d={arrow_path(16.0 + 60.0 * @knots.abs())}
        />
      }
    }
  }
  <g class="current" transform="translate(345 90)">
    if current == 0 {
      <text text-anchor="end">"no current"</text>
    } else {
      <text x="-46" text-anchor="end">"current {figures.rough_knots(@knots.abs())}"</text>
      <path transform="translate(-18 0) scale({@side} 1)" d={arrow_path(36.0)}/>
    }
  </g>
}

// An arrow to the right, with its middle at the origin.
fn arrow_path(length: F64) -> Text { "M{-length / 2.0} 0 h{length} m-10 -7 l10 7 l-10 7" }

// A V that opens from a point, with an arm to each side of the wind.
fn fan(from: Vector, arms: Tracks) -> Text {
  points_text([
    from + toward(-arms.left, beyond_the_edge),
    from,
    from + toward(arms.right, beyond_the_edge),
  ])
}

// The water that can't be reached from a point in one leg.
pub view NoGoZone(from: Vector, edges: Tracks) {
  <polygon class="no-go" points={fan(from, edges)}/>
}

// The tracks of one heading that lead away from `from`, and those that lead up to `to`. A boat that
// arrives from the left is pointing right.
pub view Laylines(from: Vector, to: Vector, tracks: Tracks) {
  live astern = Tracks { left: 180.0 - tracks.right, right: 180.0 - tracks.left }

  <polyline class="layline" points={fan(from, tracks)}/>
  <polyline class="layline" points={fan(to, @astern)}/>
}

pub view Route(legs: List<Leg>) {
  for i, leg in legs key i {
    <polyline
      class="leg"
      class.too-close={leg.seconds is none}
      points={points_text([leg.from, leg.to])}
    />
  }
}

// A boat in the race, and the water that it has covered.
pub view Racer(ink: Ink, stripe: Literal, legs: List<Leg>, pose: Pose) {
  live covered = legs[..pose.legs_done].map(leg => leg.to)
  live rig = Rig {
    heading: pose.heading,
    side: boat.leeward_side(pose.heading),
    sheet: min(pose.heading.abs() / 2.0, F64(sail.loosest)),
    shape: if pose.doing == :sailing { :drawing } else { :flapping },
  }

  <g class="racer ink-{ink.name}">
    <polyline class="trail" points={points_text([legs[0].from] + @covered + [pose.at])}/>
    <Jangada rig={@rig} size={0.62} at={pose.at} stripe={stripe}/>
  </g>
}
