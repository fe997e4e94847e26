// How numbers are written on the page.
import ./rules/course { Spot }

// Hundredths of a knot, as in "2.05 kn".
pub fn knots(hundredths: Int) -> Text {
  "{minus(hundredths)}{hundredths.abs() / 100}.{(hundredths.abs() % 100).zero_pad(2)} kn"
}

pub fn rough_knots(speed: F64) -> Text { "{speed.to_fixed(1)} kn" }

pub fn newtons(force: F64) -> Text {
  whole = force.round().to_int_clamped()
  "{minus(whole)}{whole.abs()} N"
}

pub fn seconds(time: Int?) -> Text {
  if time is some(whole) { "{whole} s" } else { "–" }
}

pub fn degrees(angle: F64) -> Text { "{angle.round().to_int_clamped()}°" }

pub fn direction(bearing: Int) -> Text {
  match bearing {
    1..=180 => "{bearing}° right"
    -180..=-1 => "{-bearing}° left"
    else => "0°"
  }
}

// Tenths of a knot to the right, as in "0.5 kn to the left".
pub fn current(tenths: Int) -> Text {
  if tenths == 0 {
    "none"
  } else {
    "{rough_knots(F64(tenths.abs()) / 10.0)} to the {side(tenths)}"
  }
}

pub fn side(to_the_right: Int) -> Str {
  if to_the_right < 0 { "left" } else { "right" }
}

pub fn whereabouts(mark: Spot) -> Text {
  upwind = "{mark.upwind} meters upwind of the start"
  if mark.across == 0 { return upwind }
  "{upwind} and {mark.across.abs()} to the {side(mark.across)}"
}

fn minus(number: Int) -> Str {
  if number < 0 { "−" } else { "" }
}

expect knots(205) == "2.05 kn" and knots(-7) == "−0.07 kn"
expect newtons(-0.2) == "0 N" and newtons(-42.6) == "−43 N"
expect direction(-48) == "48° left" and direction(-180) == "180° left" and direction(0) == "0°"
