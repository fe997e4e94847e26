test "the arrows add up to the wind that the sail is given" (heading: Heading, from: Heading) {
  winds = Winds { wind_knots: 12.0, wind_from: from, boat_knots: 5.0, heading }
  expect winds.felt_wind().length().is_near(winds.on_deck().speed(), 1e-9)

  side = boat.leeward_side(F64(winds.off_wind()))
  source = F64(heading) - side * winds.on_deck().degrees_off_bow()
  expect (toward(source, winds.on_deck().speed()) + winds.felt_wind()).length() < 1e-9
}

test "wherever the sliders put the felt wind within 2.5° of the bow, it counts as head on" {
  for heading in 0..=180 {
    for wind_tenths in 40..=150 {
      for boat_tenths in 0..=80 {
        (wind_knots, boat_knots) = (F64(wind_tenths) / 10.0, F64(boat_tenths) / 10.0)
        felt = Winds { wind_knots, wind_from: 0, boat_knots, heading }.on_deck()

        // At 5°, a boat that's as fast as the wind feels it at exactly 2.5°.
        expect felt.is_head_on() == (felt.degrees_off_bow().round_to(9) <= 2.5)
      }
    }
  }
}
