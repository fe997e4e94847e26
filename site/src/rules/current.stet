// The stream that runs straight across the bay.
import ./vector { Vector }

pub const strongest = 10

// In tenths of a knot, to the right.
pub type Current = Int where -strongest <= it <= strongest

// What the current adds to a sailing boat's motion, in knots.
pub fn drift(current: Current) -> Vector { Vector { x: F64(current) / 10.0 } }

pub fn nearest(knots: F64) -> Current {
  (knots * 10.0).round().to_int_clamped(-strongest, strongest)
}
