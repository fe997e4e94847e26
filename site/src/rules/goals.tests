// A goal is met just when the figures that the page prints do what it asks.
import ../figures
import ../reading { angles_in }
import ./boat { Setting }
import ./survey { Survey }
import ./vector

fn read_back(figure: Str) -> F64 {
  figure.cut(' ').0.replace("−", "-").to_float() else panic("it isn't a figure")
}

fn printed(knots: F64) -> F64 { read_back(figures.knots(logbook.hundredths(knots))) }

test "the felt wind's goals agree with its figures" {
  wind_knots = each(4.0, 9.9, 14.0, 15.0)
  for heading in 0..=180 {
    for tenths in 0..=80 {
      now = Winds { wind_knots, wind_from: 0, boat_knots: F64(tenths) / 10.0, heading }
      felt = read_back(figures.rough_knots(now.on_deck().speed()))
      expect met_by_winds(now).has(:strong_wind) == (felt >= 20.0)
      expect met_by_winds(now).has(:soft_wind) == (2.0 * felt < wind_knots)
    }
  }
}

test "a run's goals agree with its figures" {
  heading = each(0..=36) * 5
  for sheet in 5..=90 {
    for board in 0..=100 {
      run = boat.settle(Setting { heading, sheet, board })
      drive = read_back(figures.newtons(run.force().drive))
      grips = heading <= 70 and printed(run.headway) > 4.0 and printed(run.slip) < 1.0
      expect met_by_run(run).has(:good_trim) == (drive >= 400.0)
      expect met_by_run(run).has(:good_grip) == grips
    }
  }
}

test "a lesson that names an angle gives the best heading, and then the track that sails it" {
  model = Survey()
  advice = Goal.all.map(goal => angles_in(lesson(goal))).filter(said => said.size > 0)
  expect not advice.is_empty()
  for said in advice {
    drawn = vector.toward(F64(said[said.size - 1]), 100.0)
    expect model.pace_along(drawn, 0)?.degrees_off_wind == model.best.setting.heading
    expect said.size == 2 and said[0] == model.best.setting.heading
  }
}

test "what a lesson says of sailing across the wind is true of every run straight across it" {
  said = Goal.all.map(goal => lesson(goal).lower_ascii()).filter(words => words.contains("across"))
  expect not said.is_empty()
  heading = each(90, -90)
  for sheet in 5..=90 {
    for board in 0..=100 {
      loses_ground = printed(boat.settle(Setting { heading, sheet, board }).upwind()) < 0.0
      for words in said { expect words.contains("loses ground") == loses_ground }
    }
  }
}

test "what the lessons say of the current and of going straight upwind is true in every current" {
  (model, current) = (Survey(), each(1..=10))
  expect model.pace_along(vector.toward(0.0, 100.0), current) is none
  expect lesson(:best_angle).contains("With no current")
  for run in model.runs.filter(run => run.upwind() > 0.0) {
    (still, carried) = (survey.tracks_of(run, 0), survey.tracks_of(run, current))
    expect carried.right > still.right and carried.left < still.left
  }
}
