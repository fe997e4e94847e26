test "what's saved recommends the best of all the runs, though it keeps only some" (
  tried: List<Setting>,
) {
  var notes = Notes {}
  for setting in tried {
    notes.add_trials([setting, Setting { ..setting, sheet: 22 }])
  }

  runs = tried + tried.map(setting => Setting { ..setting, sheet: 22 })
  gains = runs.map(setting => Trial.of(boat.settle(setting)).upwind).filter(upwind => upwind > 0)
  expect logbook_of(notes.tried).recommended()?.upwind == gains.max()
  expect notes.tried.size == Set.of(tried.map(setting => setting.heading)).size
}
