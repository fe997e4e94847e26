import json

test "what's saved recommends the best of all the runs, though it keeps only some" (
  tried: List<Setting>,
) {
  var notes = Notes {}
  for setting in tried {
    notes.add_trials([setting, Setting { ..setting, sheet: 22 }])
  }

  runs = tried + tried.map(setting => Setting { ..setting, sheet: 22 })
  gains = runs.map(setting => Trial.of(boat.settle(setting)).upwind).filter(upwind => upwind > 0)
  expect logbook_of(notes.tried).recommended()?.upwind == gains.max()
  expect notes.tried.size == Set.of(tried.map(setting => Int(setting.heading).floor_mod(360))).size
}

// There are few enough of these that a heading is often tried twice. They drift back, gain ground
// and run downwind, at 0° every trim ties, and 180° is steered to from both sides.
data Choice { heading: HeadingPick, sheet: Pick, board: Pick }
type HeadingPick = Int where 0 <= it <= 5
type Pick = Int where 0 <= it <= 3

fn Choice.setting(self) -> Setting {
  Setting {
    heading: [48, -48, 0, 150, 180, -180][@heading],
    sheet: [10, 22, 30, 90][@sheet],
    board: [100, 99, 50, 0][@board],
  }
}

// The README's rule, by sorting every run: most ground gained, then fastest, then earliest.
fn best_first(tried: [Setting]) -> List<Trial> {
  tried
    .map(setting => boat.settle(setting))
    .sorted_by(run => {
      shown = Trial.of(run)
      (if shown.upwind > 0 { -run.upwind() } else { 0.0 }, -shown.headway)
    })
    .map(run => Trial.of(run))
}

test "after each save and reload, the diagram has just the best run tried on each heading" (
  batches: List<List<Choice>>,
) {
  var notes = Notes { done: [:win] }, all_runs = List<Setting>()
  for batch in batches {
    settings = batch.map(choice => choice.setting())
    notes.add_trials(settings)
    notes = json.decode<Notes>(json.encode(notes))
    all_runs.extend(settings)

    ranked = best_first(all_runs)
    ways: List<List<Int>> = [[-48], [0], [48], [150], [180, -180]]
    points = ways
      .filter_map(way => ranked.first_where(trial => way.has(trial.setting.heading)))
      .sorted_by(trial => trial.setting.heading)
    expect logbook_of(notes.tried).by_heading() == points
    expect notes.tried.size == points.size and notes.done == [:win]
  }
}
