// The simplified jangada, which speeds up until the water resists as hard as the sail pushes.
import json { Json }
import ./sail { FeltWind, Force, Sheet }

// The true wind, in knots. It never changes, so that any two runs can be compared.
pub const trade_wind = 14

// Where the bow points, in degrees to the right of where the true wind comes from.
pub type Heading = Int where -180 <= it <= 180

// How far down the centerboard is, in percent.
pub type Board = Int where 0 <= it <= 100

pub data Setting { heading: Heading, sheet: Sheet, board: Board }
pub Setting is Json

// A heading with one name for each way that the bow can point. Straight downwind is 180, whichever
// side the sail is on.
pub type Bearing = Int where -179 <= it <= 180

pub fn Setting.bearing(self) -> Bearing {
  claim point_the_same_way(result, @heading)

  if @heading == -180 { 180 } else { @heading }
}

// Headway is the speed toward the bow, and slip is the speed to leeward, both in knots.
pub data Run { setting: Setting, headway: F64, slip: F64 }

// A run starts with way on, as it would after a good tack.
const starting_headway = 4.0
const knots_per_newton = 0.0008
const balanced_within = 0.01

// The slowest run takes about 6400 steps, since its way dies so gradually.
const most_steps = 20000

// The steady run that this setting leads to.
pub fn settle(setting: Setting) -> Run {
  claim result.setting == setting

  var run = Run { setting, headway: starting_headway, slip: 0.0 }
  for _ in 0..most_steps {
    spare = run.unbalanced_force()
    if spare.drive.abs() + spare.side.abs() < balanced_within { break }
    run.headway += spare.drive * knots_per_newton
    run.slip += spare.side * knots_per_newton
  }

  run
}

fn Run.unbalanced_force(self) -> Force {
  depth = F64(@setting.board) / 100.0

  // The hull makes ever larger waves as it speeds up, and the board adds a little friction.
  drag = (10.0 + 0.6 * depth + 0.1 * @headway * @headway) * @headway * @headway.abs()

  // The board is a wing, so most of its grip needs water flowing along it.
  grip = (25.0 + 165.0 * depth) * @headway.abs() + (90.0 + 90.0 * depth) * @slip.abs()
  pushed = @force()
  Force { drive: pushed.drive - drag, side: pushed.side - grip * @slip }
}

fn Run.radians_off_wind(self) -> F64 { F64(@setting.heading.abs()).to_radians() }

pub fn Run.felt_wind(self) -> FeltWind {
  felt_wind(F64(trade_wind), @setting.heading.abs(), @headway, @slip)
}

pub fn felt_wind(true_wind: F64, degrees_off_bow: Int, headway: F64, slip: F64) -> FeltWind {
  angle = F64(degrees_off_bow).to_radians()
  FeltWind { ahead: true_wind * angle.cos() + headway, across: true_wind * angle.sin() - slip }
}

pub fn Run.force(self) -> Force {
  claim if @felt_wind().is_head_on() { result.drive <= 0.0 }

  sail.force(@felt_wind(), @setting.sheet)
}

pub fn Run.shape(self) -> sail.Shape { sail.shape(@felt_wind(), @setting.sheet) }

pub fn Run.speed(self) -> F64 { @headway.hypot(@slip) }

// The angle between where the boat points and where it goes, in degrees.
pub fn Run.leeway(self) -> F64 { @slip.atan2(@headway).to_degrees() }

// The speed toward the wind, once the slip has taken its share.
pub fn Run.upwind(self) -> F64 {
  @headway * @radians_off_wind().cos() - @slip * @radians_off_wind().sin()
}

// The speed across the wind, to the right.
pub fn Run.crosswind(self) -> F64 {
  leeward_side(F64(@setting.heading))
    * (@headway * @radians_off_wind().sin() + @slip * @radians_off_wind().cos())
}

// This is 1 if the sail hangs to the right, and -1 if it hangs to the left.
pub fn leeward_side(heading: F64) -> F64 {
  if heading < 0.0 { -1.0 } else { 1.0 }
}

pub fn nearest_heading(degrees: F64) -> Heading { degrees.round().to_int_clamped(-180, 180) }

// Whether two headings put the bow in the same place, as those a full circle apart do.
pub spec fn point_the_same_way(one: Int, other: Int) -> Bool { (one - other) % 360 == 0 }
