test "every setting settles where the forces balance" (setting: Setting) {
  run = settle(setting)
  spare = run.unbalanced_force()
  expect spare.drive.abs() < 0.5 and spare.side.abs() < 0.5
  expect run.speed() < 9.0
}

test "no setting runs out of steps before its forces balance" {
  set_time_limit(5m)
  heading = each(0..=180)
  for sheet in 5..=90 {
    for board in 0..=100 {
      spare = settle(Setting { heading, sheet, board }).unbalanced_force()
      expect spare.drive.abs() + spare.side.abs() < 0.01
    }
  }
}

test "a boat that only just loses its way isn't shown going ahead" {
  expect settle(Setting { heading: 24, sheet: 9, board: 99 }).headway < 0.0
  expect settle(Setting { heading: 25, sheet: 12, board: 85 }).headway < 0.0
}

test "left and right are mirror images" (setting: Setting) {
  (one, other) = (settle(setting), settle(Setting { ..setting, heading: -setting.heading }))
  expect one.upwind() == other.upwind()
  expect one.crosswind().is_near(-other.crosswind(), 1e-9) or setting.heading == 0
}

test "pointing at the wind, the boat drifts backward" (sheet: Sheet, board: Board) {
  run = settle(Setting { heading: 0, sheet, board })
  expect run.felt_wind().is_dead_ahead()
  expect run.force().drive < 0.0 and run.upwind() < 0.0
}

test "slip is taken off the progress upwind" {
  run = Run { setting: Setting { heading: -60, sheet: 20, board: 100 }, headway: 4.0, slip: 1.0 }
  expect run.upwind().is_near(2.0 - 0.866, 0.001)
  expect run.crosswind().is_near(-(3.464 + 0.5), 0.001)
  expect run.leeway().is_near(14.04, 0.01)
  expect run.felt_wind().ahead.is_near(7.0 + 4.0, 0.001)
  expect run.felt_wind().across.is_near(12.124 - 1.0, 0.001)
}

test "each push on the centerboard cuts the slip and gains ground" {
  board = each(0..10) * 10
  higher = settle(Setting { heading: 55, sheet: 20, board })
  lower = settle(Setting { heading: 55, sheet: 20, board: board + 10 })
  expect lower.slip < higher.slip and lower.upwind() > higher.upwind()
}
