// What the wind does to the sail. Speeds are in knots, and forces are in newtons.

pub const tightest = 5
pub const loosest = 90

// How far the sheet lets the boom swing out from the centerline, in degrees.
pub type Sheet = Int where tightest <= it <= loosest

// These give newtons when they're multiplied by the square of the wind's speed. Windage is the
// plain drag of the mast, the crew and the loose cloth.
const sail_power = 2.9
const windage = 0.3

// Each of these is the sine of an angle between the wind and the boom.
const fills_at = 0.08
const strongest_at = 0.42
const stalls_at = 0.52

// The tangent of 2.5°, rounded up so that a wind at just that angle always counts.
const head_on_slope = 0.043661

// The wind on deck, as the part that comes from dead ahead and the part that comes over the
// windward side. The sail always hangs on the other side.
pub data FeltWind { ahead: F64, across: F64 }

pub fn FeltWind.speed(self) -> F64 { (@ahead * @ahead + @across * @across).sqrt() }

pub fn FeltWind.degrees_off_bow(self) -> F64 { @across.atan2(@ahead).to_degrees() }

pub fn FeltWind.is_dead_ahead(self) -> Bool { @across == 0.0 and @ahead >= 0.0 }

// Whether the wind is within 2.5° of the bow, on either side. The page counts that as pointing into
// it, since it's hard to drag to exactly zero.
pub fn FeltWind.is_head_on(self) -> Bool {
  claim if @is_dead_ahead() { result }

  @ahead >= 0.0 and @across.abs() <= @ahead * head_on_slope
}

// Drive pushes toward the bow, and side pushes to leeward.
pub data Force { drive: F64, side: F64 }

pub type Shape = flapping | drawing | stalled

pub fn force(wind: FeltWind, sheet: Sheet) -> Force {
  // The boat never gains drive while it points straight into the wind that it feels.
  claim if wind.is_head_on() { result.drive <= 0.0 }

  // Unless it's calm, it's pushed back, by a force that can be shown.
  claim if wind.is_head_on() and 0.01 <= wind.ahead <= 1000.0 { -1e6 < result.drive < 0.0 }

  // Nor can a flapping sail pull it toward a wind from anywhere forward of the beam.
  claim if wind.ahead >= 0.0 and shape(wind, sheet) == :flapping { not (result.drive > 0.0) }

  drag = windage * wind.speed()
  bare = Force { drive: -(drag * wind.ahead), side: drag * wind.across }
  if shape(wind, sheet) == :flapping { return bare }

  // Cloth can only push at right angles to the boom.
  push = sail_power * wind.speed() * wind.speed() * fullness(attack(wind, sheet))
  boom = boom_for(sheet)
  Force { drive: bare.drive + push * boom.out, side: bare.side + push * boom.aft }
}

pub fn shape(wind: FeltWind, sheet: Sheet) -> Shape {
  claim if wind.is_head_on() { result == :flapping }

  sine = attack(wind, sheet)
  if not (sine > fills_at) { return :flapping }
  if sine > stalls_at or is_past_square(wind, sheet) { :stalled } else { :drawing }
}

// Whether the wind meets the boom at more than a right angle, where the angle's sine falls again.
fn is_past_square(wind: FeltWind, sheet: Sheet) -> Bool {
  boom = boom_for(sheet)
  wind.ahead * boom.aft + wind.across * boom.out < 0.0
}

// How far out and how far aft a boom of length 1 reaches. It never comes in to the centerline,
// which is why a wind from near the bow can't fill the sail.
data Boom { out: F64, aft: F64 } where 0.08 <= out <= 1.0 and 0.0 <= aft <= 1.0

// The prover knows little about sines, so the build works out each sheet's boom and checks its
// range.
const booms: List<Boom> = List.filled_by(loosest - tightest + 1, i => {
  angle = F64(tightest + i).to_radians()
  Boom { out: angle.sin(), aft: angle.cos() }
})

fn boom_for(sheet: Sheet) -> Boom {
  claim never panics

  booms[sheet - tightest]
}

// The sine of the angle at which the wind meets the sail. A wind on the wrong side only swings the
// boom in, so that counts as zero.
fn attack(wind: FeltWind, sheet: Sheet) -> F64 {
  claim if wind.is_head_on() { result == 0.0 }

  boom = boom_for(sheet)
  onto_cloth = wind.across * boom.aft - wind.ahead * boom.out
  if onto_cloth > 0.0 { onto_cloth / wind.speed() } else { 0.0 }
}

// The sail's force coefficient. It climbs to a rounded peak, and falls as the flow breaks away.
fn fullness(sine: F64) -> F64 {
  if sine > strongest_at { return max(1.1, 1.4 - (sine - strongest_at)) }
  filled = (sine - fills_at) / (strongest_at - fills_at)
  1.4 * filled * (2.0 - filled)
}
