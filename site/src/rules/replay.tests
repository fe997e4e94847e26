const corner = Vector { x: 100.0, y: -50.0 }
const end = Vector { x: 0.0, y: -100.0 }
const out = Leg { from: Vector {}, to: corner, heading: 50, turn: :straight, seconds: 40 }
const back = Leg { from: corner, to: end, heading: -50, turn: :tack, seconds: 20 }

test "a boat sails, waits out its tack, and finishes on the timetable's second" {
  legs = [out, back]
  expect pose_at(legs, 10.0).at == Vector { x: 25.0, y: -12.5 }
  expect pose_at(legs, 45.0) == Pose { at: corner, heading: 0.0, doing: :turning, legs_done: 1 }
  expect pose_at(legs, 60.0).at == Vector { x: 50.0, y: -75.0 }
  expect pose_at(legs, 69.9).doing == :sailing
  expect pose_at(legs, 70.0) == Pose { at: end, heading: -50.0, doing: :finished, legs_done: 2 }
}

test "a boat stays at the start of a leg that it can't sail" {
  legs = [out, Leg { ..back, seconds: none }]
  expect pose_at(legs, 999.0) == Pose { at: corner, heading: -50.0, doing: :stuck, legs_done: 1 }
}

expect swing(170, -170, 0.5) == 180.0
