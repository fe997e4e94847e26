// What the wind does to the sail. Speeds are in knots, and forces are in newtons.

// How far the sheet lets the boom swing out from the centerline, in degrees.
pub type Sheet = Int where 5 <= it <= 90

// These give newtons when they're multiplied by the square of the wind's speed. Windage is the
// plain drag of the mast, the crew and the loose cloth.
const sail_power = 2.9
const windage = 0.3

// Each of these is the sine of an angle between the wind and the boom.
const fills_at = 0.08
const strongest_at = 0.42
const stalls_at = 0.52

// The wind on deck, as the part that comes from dead ahead and the part that comes over the
// windward side. The sail always hangs on the other side.
pub data FeltWind { ahead: F64, across: F64 }

pub fn FeltWind.speed(self) -> F64 { (@ahead * @ahead + @across * @across).sqrt() }

pub fn FeltWind.degrees_off_bow(self) -> F64 { @across.atan2(@ahead).to_degrees() }

pub fn FeltWind.is_dead_ahead(self) -> Bool { @across == 0.0 and @ahead >= 0.0 }

// Drive pushes toward the bow, and side pushes to leeward.
pub data Force { drive: F64, side: F64 }

pub type Shape = flapping | drawing | stalled

pub fn force(wind: FeltWind, sheet: Sheet) -> Force {
  // The boat never gains drive while it points straight into the wind that it feels.
  claim if wind.is_dead_ahead() { not (result.drive > 0.0) }

  // Nor can a flapping sail pull it toward a wind from anywhere forward of the beam.
  claim if wind.ahead >= 0.0 and shape(wind, sheet) == :flapping { not (result.drive > 0.0) }

  drag = windage * wind.speed()
  bare = Force { drive: -(drag * wind.ahead), side: drag * wind.across }
  if shape(wind, sheet) == :flapping { return bare }

  // Cloth can only push at right angles to the boom.
  push = sail_power * wind.speed() * wind.speed() * fullness(attack(wind, sheet))
  (out, aft) = boom(sheet)
  Force { drive: bare.drive + push * out, side: bare.side + push * aft }
}

pub fn shape(wind: FeltWind, sheet: Sheet) -> Shape {
  claim if wind.is_dead_ahead() { result == :flapping }

  sine = attack(wind, sheet)
  if sine > stalls_at { :stalled } else if sine > fills_at { :drawing } else { :flapping }
}

// How far out and how far aft a boom of length 1 reaches. Neither is ever negative, and `abs` says
// so to the prover, which knows little about sines.
fn boom(sheet: Sheet) -> (F64, F64) {
  angle = F64(sheet).to_radians()
  (angle.sin().abs(), angle.cos().abs())
}

// The sine of the angle at which the wind meets the sail. A wind on the wrong side only swings the
// boom in, so that counts as zero.
fn attack(wind: FeltWind, sheet: Sheet) -> F64 {
  (out, aft) = boom(sheet)
  onto_cloth = wind.across * aft - wind.ahead * out
  if onto_cloth > 0.0 { onto_cloth / wind.speed() } else { 0.0 }
}

// The sail's force coefficient. It climbs to a rounded peak, and falls as the flow breaks away.
fn fullness(sine: F64) -> F64 {
  if sine > strongest_at { return max(1.1, 1.4 - (sine - strongest_at)) }
  filled = (sine - fills_at) / (strongest_at - fills_at)
  1.4 * filled * (2.0 - filled)
}
