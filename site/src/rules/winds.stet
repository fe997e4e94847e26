// How the true wind and the boat's own motion add up to the wind that's felt on deck.
import ./boat { Heading }
import ./sail { FeltWind, Sheet }
import ./vector { Vector, toward }

// Both directions are bearings. The wind's is the one that it comes from.
pub data Winds { wind_knots: F64, wind_from: Int, boat_knots: F64, heading: Heading }

// Each of these three arrows points the way that the air moves.
pub fn Winds.true_wind(self) -> Vector { toward(F64(@wind_from), -@wind_knots) }
pub fn Winds.headwind(self) -> Vector { toward(F64(@heading), -@boat_knots) }
pub fn Winds.felt_wind(self) -> Vector { @true_wind() + @headwind() }

pub fn Winds.motion(self) -> Vector { toward(F64(@heading), @boat_knots) }

// How far the bow points to the right of the true wind.
pub fn Winds.off_wind(self) -> Int { (@heading - @wind_from + 180).floor_mod(360) - 180 }

pub fn Winds.on_deck(self) -> FeltWind {
  boat.felt_wind(@wind_knots, @off_wind().abs(), @boat_knots, 0.0)
}

// The crew holds the boom 25° from the felt wind, as nearly as the sheet allows.
pub fn Winds.sheet(self) -> Sheet {
  (@on_deck().degrees_off_bow() - 25.0).to_int_clamped(sail.tightest, sail.loosest)
}

// A boat that keeps pace with the wind feels none, apart from a trace that rounding leaves.
pub fn Winds.is_calm(self) -> Bool { @on_deck().speed() < 0.05 }

pub fn Winds.has_drive(self) -> Bool {
  claim if @on_deck().is_head_on() { not result }

  not @is_calm() and sail.force(@on_deck(), @sheet()).drive > 0.0
}
