// The things that Iracema asks the reader to try, and what she says once each is done. Each is
// judged by the figures that the page prints.
import json { Json }
import ./boat { Run }
import ./course { Course }
import ./logbook { Logbook, Trial }
import ./sail { Sheet }
import ./timetable { Finish }
import ./winds { Winds }

pub table Chapter | title: Str {
  feel            | "The felt wind"
  trim            | "Drive and slip"
  diagram         | "Speed diagram"
  race            | "The race"
}

pub table Goal   | chapter: Chapter | request: Str {
  strong_wind    | :feel            | "Make the felt wind blow at 20 knots or more."
  soft_wind      | :feel            | "Make it feel less than half as strong as the true wind."
  head_to_wind   | :feel            | "Point the bow into the wind that you feel."
  good_trim      | :trim            | "Trim and steer for 400 newtons of drive."
  good_grip      | :trim            | "Within 70° of the wind, pass 4 knots with under 1 of slip."
  many_points    | :diagram         | "Try eight different headings."
  top_speed      | :diagram         | "Find a heading that passes 6 knots."
  best_angle     | :diagram         | "Get within 0.02 knots of the model’s best progress upwind."
  finish         | :race            | "Race a course that reaches the mark."
  win            | :race            | "Beat me to it."
  win_to_side    | :race            | "Beat me with the mark 100 m or more to one side."
  win_in_current | :race            | "Beat me in a current of 0.5 knots or more."
}

pub Goal is Json

pub table lesson(goal: Goal) -> Str {
  :strong_wind    => "Sail toward the wind, and it feels stronger and comes from further ahead."
  :soft_wind      => "Run from the wind, and you lose it. That’s why the trip home feels so hot."
  :head_to_wind   => "Now the sail is only a flag. No trim will ever get drive out of it."
  :good_trim      => "Letting the boom out swings its push forward, until the cloth starts to flap."
  :good_grip      => "The sail still shoves sideways, but now the board pushes back."
  :many_points    => "Point too high and you crawl. Point too low and you race off to one side."
  :top_speed      => "Sailing across the wind is fast, but straight across it, the slip loses ground."
  :best_angle     => "There it is. Point the bow about 48° off the wind, and slip makes the track about 59°. With no current, draw your zigzag along that track."
  :finish         => "No leg went straight upwind, and still you got there."
  :win            => "I tack twice in a zigzag, or once if I’m racing hard and the bay has room at my angle. One tack costs less, but it only pays if you hold a good angle."
  :win_to_side    => "Move the mark to one side, and a zigzag needs longer on that side’s tack, and less on the other."
  :win_in_current => "Going upwind, the current widens your track when you sail with it, and narrows it when you sail against it."
}

pub fn met_by_winds(now: Winds) -> List<Goal> {
  // Whenever the reader is told that no trim will ever get drive, that's true.
  claim if result.has(:head_to_wind) {
    every sheet: Sheet { sail.force(now.on_deck(), sheet).drive <= 0.0 }
  }

  claim result.has(:head_to_wind) == now.on_deck().is_head_on()

  felt = now.on_deck()
  felt_knots = felt.speed().round_to(1)
  var met = List<Goal>()
  if felt_knots >= 20.0 { met.push(:strong_wind) }
  if felt_knots < now.wind_knots / 2.0 { met.push(:soft_wind) }
  if felt.is_head_on() { met.push(:head_to_wind) }
  met
}

pub fn met_by_run(run: Run) -> List<Goal> {
  shown = Trial.of(run)
  var met = List<Goal>()
  if run.force().drive.round() >= 400.0 { met.push(:good_trim) }
  if run.setting.heading.abs() <= 70 and shown.headway > 400 and shown.slip < 100 {
    met.push(:good_grip)
  }

  met
}

// The run that's shown counts too, since its heading may keep a slower one that gains more.
pub fn met_by_diagram(book: Logbook, shown: Trial, best: Trial) -> List<Goal> {
  var met = List<Goal>()
  if book.trials.size >= 8 { met.push(:many_points) }
  if (book.trials.values() + [shown]).any(trial => trial.headway > 600) { met.push(:top_speed) }
  if book.trials.any((_, trial) => trial.upwind >= best.upwind - 2) { met.push(:best_angle) }
  met
}

pub fn met_by_race(raced: Course, mine: Finish?, rival: Finish) -> List<Goal> {
  // Only a win earns a tick for beating her, and one win earns all that its race allows.
  spec has_won = mine is some(finish) and finish.total < rival.total
  claim result.has(:finish) == (mine is not none) and result.has(:win) == has_won
  claim result.has(:win_to_side) == (has_won and not (-100 < raced.mark.across < 100))
  claim result.has(:win_in_current) == (has_won and not (-5 < raced.current < 5))

  times = mine else return []
  if times.total >= rival.total { return [:finish] }
  var met: List<Goal> = [:finish, :win]
  if raced.mark.across.abs() >= 100 { met.push(:win_to_side) }
  if raced.current.abs() >= 5 { met.push(:win_in_current) }
  met
}
