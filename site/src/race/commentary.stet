// What the page says of a race: advice before it, news during it, and the result.
import ../figures
import ../notebook
import ../plan
import ../regatta
import ../rules/timetable { Margin }
import ./guides

pub view Commentary() {
  <p class="callout" class.result={regatta.is_over} role="status">
    if regatta.is_over {
      <strong>{verdict()}</strong>
      if regatta.margin is some(margin) { " {where_the_seconds_went(margin)}" }
      " {rival_story()}"
    } else {
      {progress()}
    }
  </p>
}

fn progress() -> Text {
  if regatta.is_running {
    return if regatta.pose.doing == :stuck {
      "Your sail is flapping, and you’re stuck."
    } else {
      "You’re racing!"
    }
  }

  if plan.legs.find_where(leg => leg.seconds is none) is some(blocked) {
    return "Leg {blocked + 1} is too close to the wind to sail. Zigzag wider, outside the dark water. {guide_hint()}"
  }

  "Every leg can be sailed, with the sail trimmed and the board down. {guide_hint()}"
}

fn guide_hint() -> Text {
  best = notebook.logbook.recommended()
    else return "Find a heading on the speed diagram to get guide lines."
  (heading, tracks) = (best.setting.heading.abs(), guides.guide_tracks(best, plan.drawn.current))
  (left, right) = (figures.degrees(tracks.left), figures.degrees(tracks.right))
  if plan.drawn.current == 0 {
    "Your best heading, {heading}°, makes a track of {right} after slip. The gold lines show that track."
  } else {
    "Your best heading, {heading}°, makes tracks of {left} to the left and {right} to the right, after slip and current. The gold lines show those tracks."
  }
}

fn verdict() -> Text {
  margin = regatta.margin
    else return "You got stuck on leg {regatta.pose.legs_done + 1}, too close to the wind."
  if margin.total == 0 { return "A dead heat!" }
  lead = margin.total.abs().with_noun("second", "seconds")
  if margin.total < 0 { "You win by {lead}!" } else { "Iracema wins by {lead}." }
}

fn where_the_seconds_went(margin: Margin) -> Text {
  (sailing, turning) = (more_or_less(margin.sailing), more_or_less(margin.turning))
  match (margin.sailing, margin.turning) {
    (0, 0) => "You were level in both sailing and turning."
    (0, _) => "You were level in sailing, and spent {turning} turning."
    (_, 0) => "You spent {sailing} sailing, and were level in turning."
    else => "You spent {sailing} sailing, and {turning} turning."
  }
}

fn more_or_less(seconds: Int) -> Text {
  "{seconds.abs()} s {if seconds > 0 { "more" } else { "less" }}"
}

fn rival_story() -> Text {
  (times, first) = (regatta.rival_finish, regatta.rival_legs[0])
  tacked = tacks_in_words(regatta.rival_tacks)
  second = regatta.rival_legs.get(1)
    else return "Iracema sailed one straight leg, and {tacked}. She held a heading of {figures.direction(first.heading)} on a track of {first.track()}°, sailing for {times.sailing} s."

  tracks = if first.track() == second.track() {
    "a track of {first.track()}°"
  } else if regatta.rival_legs.get(2) is some(third) {
    "tracks of {first.track()}°, {second.track()}° and {third.track()}°"
  } else {
    "tracks of {first.track()}° and {second.track()}°"
  }

  heading = first.heading.abs()
  story = "Iracema zigzagged, starting to the {figures.side(first.heading)}, and {tacked}. She held a heading of {heading}° on {tracks}, sailing for {times.sailing} s and tacking for {times.turning} s."

  // Racing hard, she tacks twice only where one tack has no room.
  if plan.drawn.rival_races_hard and regatta.rival_tacks > 1 {
    "{story} One tack on her heading of {heading}° would have taken her out of the racing area."
  } else {
    story
  }
}

table tacks_in_words(tacks: Int) -> Text {
  0    => "didn’t tack"
  1    => "tacked once"
  2    => "tacked twice"
  else => "tacked {tacks} times"
}
