test "a wind from dead ahead only pushes the boat back" (sheet: Sheet) {
  pushed = force(FeltWind { ahead: 10.0, across: 0.0 }, sheet)
  expect pushed.drive.is_near(-30.0, 1e-9) and pushed.side == 0.0
}

test "a calm does nothing" (sheet: Sheet) {
  expect force(FeltWind { ahead: 0.0, across: 0.0 }, sheet) == Force { drive: 0.0, side: 0.0 }
}

test "a wind on the beam is split by the boom's angle" {
  // The wind meets the boom at 30°, so the cloth pushes with 2.9 × 10² × 1.32 = 382.8 N.
  pushed = force(FeltWind { ahead: 0.0, across: 10.0 }, 60)
  expect pushed.drive.is_near(331.5, 0.1)
  expect pushed.side.is_near(191.4 + 30.0, 0.1)
}

test "hauling in takes the sail from flapping, through drawing, to stalled" {
  wind = FeltWind { ahead: 10.0, across: 10.0 }
  expect shape(wind, 90) == :flapping and shape(wind, 41) == :flapping
  expect shape(wind, 40) == :drawing and shape(wind, 14) == :drawing
  expect shape(wind, 13) == :stalled
}

fn wind_from(degrees: F64, knots: F64) -> FeltWind {
  FeltWind { ahead: knots * degrees.to_radians().cos(), across: knots * degrees.to_radians().sin() }
}

test "a wind is head on up to 2.5° from the bow, on either side, and nowhere else" {
  knots = each(0.1, 14.0, 23.0)
  for hundredths in -18000..18000 {
    degrees = (F64(hundredths) + 0.5) / 100.0
    expect wind_from(degrees, knots).is_head_on() == (degrees.abs() < 2.5)
  }
}

test "some trim gets drive from every wind that's 20° or more off the bow" {
  for degrees in 20..=180 {
    expect force(wind_from(F64(degrees), 14.0), degrees / 2).drive > 0.0
  }
}
