test "the arrows add up to the wind that the sail is given" (heading: Heading, from: Heading) {
  winds = Winds { wind_knots: 12.0, wind_from: from, boat_knots: 5.0, heading }
  expect winds.felt_wind().length().is_near(winds.on_deck().speed(), 1e-9)

  side = boat.leeward_side(winds.off_wind())
  source = F64(heading) - side * winds.on_deck().degrees_off_bow()
  expect (toward(source, winds.on_deck().speed()) + winds.felt_wind()).length() < 1e-9
}
