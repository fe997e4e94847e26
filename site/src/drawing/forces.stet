// The wind's force on the boat, split along the hull and across it.
import ../rules/sail { Force }
import ../rules/vector { Vector, toward }
import ./arrows { Arrow, Label }
import ./jangada { Rig }

const pixels_per_newton = 0.28
const belly_depth = 19.0

// An arrow that's shorter than this has no room for its label.
const shortest_labeled = 15.0

// Further from the middle than this, a label beyond the arrow's tip would be cut off on a phone.
const widest_labeled_tip = 185.0

// The force starts just off the belly of the sail, where its arrows lie on open water and not on
// the hull. Its two parts are measured from there.
pub data Split { start: Vector, drive: Vector, side: Vector }

pub fn Split.of(force: Force, rig: Rig, size: F64) -> Split {
  belly = toward(rig.heading + rig.side * (90.0 - rig.sheet), belly_depth * size)
  Split {
    start: rig.mast(size) * 0.6 + rig.boom_end(size) * 0.4 + belly,
    drive: toward(rig.heading, force.drive * pixels_per_newton),
    side: toward(rig.heading + rig.side * 90.0, force.side * pixels_per_newton),
  }
}

pub fn Split.tip(self) -> Vector { @start + @drive + @side }

pub view Forces(split: Split) {
  live drive = split.start + split.drive
  live side = split.start + split.side
  live tip = split.tip()

  <path class="guide" d="M{@drive.x} {@drive.y} L{@tip.x} {@tip.y} L{@side.x} {@side.y}"/>
  <g class="forces">
    <Arrow ink={:plain} from={split.start} to={@tip}/>
    <Arrow ink={:slip} from={split.start} to={@side}/>
    <Arrow ink={:drive} from={split.start} to={@drive} is_bold={true}/>
  </g>
  if split.drive.length() > shortest_labeled {
    <Label
      ink={:drive}
      text="drive"
      at={@drive + toward(split.side.bearing(), 12.0)}
      away={split.drive}
      gap={12.0}
    />
  }
  if split.side.length() > 4.0 * shortest_labeled {
    <Label
      ink={:slip}
      text="sideways"
      at={split.start + split.side * 0.85}
      away={split.drive * -1.0}
    />
    share = if @tip.x.abs() > widest_labeled_tip { 0.6 } else { 1.0 }
    <Label
      ink={:plain}
      text="sail’s force"
      at={split.start + (split.drive + split.side) * share}
      away={split.drive + split.side * 0.1}
      gap={28.0}
    />
  }
}
