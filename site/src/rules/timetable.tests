fn leg(turn: Turn, seconds: SailingTime?) -> Leg {
  Leg { from: Vector {}, to: Vector {}, heading: 0, turn, seconds }
}

test "legs and penalties add up to the finish" {
  legs = [leg(:straight, 60), leg(:tack, 115), leg(:bend, 31), leg(:straight, 4)]
  expect arrivals(legs) == [60, 185, 218, 222]
  expect finish(legs) == Finish { sailing: 210, turning: 12, total: 222 }
}

test "the clock stops at a leg that can't be sailed" {
  legs = [leg(:straight, 60), leg(:tack, none), leg(:tack, 31)]
  expect arrivals(legs) == [60]
  expect finish(legs) is none
}

expect turn_between(48, -48) == :tack and turn_between(-170, 170) == :tack
expect turn_between(48, 49) == :bend and turn_between(-48, -48) == :straight
expect turn_between(-48, 0) == :bend and turn_between(0, -48) == :bend
