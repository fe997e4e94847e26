// The last chapter, where the reader draws a zigzag and races it.
import ../controls { Reading }
import ../drawing/bay { Racer }
import ../drawing/frame { Frame }
import ../drawing/layout { NameTag }
import ../figures
import ../notebook
import ../plan
import ../race/chart { Chart }
import ../race/guides
import ../race/legs { Legs }
import ../race/settings { Settings }
import ../race/toolbar { Toolbar }
import ../regatta
import ../rules/replay
import ../rules/timetable { Margin, Turn }

pub view Race() {
  <div class="intro">
    <h2>"Race Mestra Iracema to the mark"</h2>
    <p>
      "She zigzags at the best steady angle that the model found, unless one straight leg will do. "
      "Click the sea to add your own turns. Move them, or the mark, by dragging or with the arrow "
      "keys (Shift for small steps). Tacking from one side of the wind to the other costs "
      "{Turn.tack.seconds} seconds, and any other turn costs {Turn.bend.seconds}."
    </p>
  </div>
  <Frame>
    <Chart><Fleet/></Chart>
    <dl class="readings">
      <Reading ink={:plain} label="Your legs" figure={figures.seconds(plan.finish?.sailing)}/>
      <Reading ink={:slip} label="+ your turns" figure={figures.seconds(plan.finish?.turning)}/>
      <Reading ink={:drive} label="= your finish" figure={figures.seconds(plan.finish?.total)}/>
      <Reading
        ink={:felt}
        label="Iracema’s finish"
        figure={
          if regatta.rival_pose.doing == :finished {
            figures.seconds(regatta.rival_finish.total)
          } else {
            "?"
          }
        }
      />
    </dl>
  </Frame>
  <div class="panel">
    <div class="row tools">
      <button class="primary" on.click={press_start(event)}>
        if regatta.is_running {
          "Skip to the end"
        } else if regatta.is_over {
          "Race again"
        } else {
          "Start the race"
        }
      </button>
      <Toolbar/>
    </div>
    <div class="row setup"><Settings/></div>
    <p class="callout" class.result={regatta.is_over} role="status">
      if regatta.is_over {
        <strong>{verdict()}</strong>
        if regatta.margin is some(margin) { " {where_the_seconds_went(margin)}" }
        " {rival_story()}"
        if plan.drawn.rival_races_hard and regatta.rival_tacks > 1 {
          " One tack on her heading of {regatta.rival_legs[0].heading.abs()}° would have taken her out of the racing area."
        }
      } else {
        {progress()}
      }
    </p>
    <Legs label="Your legs, one by one" legs={plan.legs}/>
    if regatta.is_over { <Legs label="Iracema’s legs" legs={regatta.rival_legs}/> }
  </div>
}

fn press_start(event: PointerEvent) {
  // The second half of a double click mustn't skip the race that the first half started.
  if event.click_count > 1 { return }
  if regatta.is_running { regatta.skip_to_finish() } else { regatta.start() }
}

view Fleet() {
  if regatta.clock is not none {
    <Racer ink={:felt} stripe="#c2338f" legs={regatta.rival_legs} pose={regatta.rival_pose}/>
  }
  <Racer ink={:plain} stripe="#d9532c" legs={plan.legs} pose={regatta.pose}/>

  // The words come after both boats, so that neither trail covers them.
  if regatta.clock is some(clock) {
    <text
      class="clock"
      x={chart.words.clock.right - 5.0}
      y={chart.words.clock.top + 22.0}
      text-anchor="end"
    >
      {figures.seconds(replay.second_at(clock))}
    </text>
  }
  if chart.words.rival is some(name) {
    <g class="name ink-felt"><NameTag name={name} text="Iracema"/></g>
  }
  <g class="name ink-plain"><NameTag name={chart.words.you} text="you"/></g>
}

fn progress() -> Text {
  if regatta.is_running {
    return if regatta.pose.doing == :stuck {
      "Your sail is flapping, and you’re stuck."
    } else {
      "You’re racing!"
    }
  }

  if plan.legs.find_where(leg => leg.seconds is none) is some(blocked) {
    return "Leg {blocked + 1} is too close to the wind to sail. Zigzag wider, outside the dark water. {guide_hint()}"
  }

  "Every leg can be sailed, with the sail trimmed and the board down. {guide_hint()}"
}

fn guide_hint() -> Text {
  best = notebook.logbook.recommended()
    else return "Find a heading on the speed diagram to get guide lines."
  (heading, tracks) = (best.setting.heading.abs(), guides.guide_tracks(best, plan.drawn.current))
  (left, right) = (figures.degrees(tracks.left), figures.degrees(tracks.right))
  if plan.drawn.current == 0 {
    "Your best heading, {heading}°, makes a track of {right} after slip. The gold lines show that track."
  } else {
    "Your best heading, {heading}°, makes tracks of {left} to the left and {right} to the right, after slip and current. The gold lines show those tracks."
  }
}

fn verdict() -> Text {
  margin = regatta.margin
    else return "You got stuck on leg {regatta.pose.legs_done + 1}, too close to the wind."
  if margin.total == 0 { return "A dead heat!" }
  lead = margin.total.abs().with_noun("second", "seconds")
  if margin.total < 0 { "You win by {lead}!" } else { "Iracema wins by {lead}." }
}

fn where_the_seconds_went(margin: Margin) -> Text {
  (sailing, turning) = (more_or_less(margin.sailing), more_or_less(margin.turning))
  match (margin.sailing, margin.turning) {
    (0, 0) => "You were level in both sailing and turning."
    (0, _) => "You were level in sailing, and spent {turning} turning."
    (_, 0) => "You spent {sailing} sailing, and were level in turning."
    else => "You spent {sailing} sailing, and {turning} turning."
  }
}

fn more_or_less(seconds: Int) -> Text {
  "{seconds.abs()} s {if seconds > 0 { "more" } else { "less" }}"
}

fn rival_story() -> Text {
  (times, first) = (regatta.rival_finish, regatta.rival_legs[0])
  tacked = tacks_in_words(regatta.rival_tacks)
  second = regatta.rival_legs.get(1)
    else return "Iracema sailed one straight leg, and {tacked}. She held a heading of {figures.direction(first.heading)} on a track of {first.track()}°, sailing for {times.sailing} s."

  tracks = if first.track() == second.track() {
    "a track of {first.track()}°"
  } else if regatta.rival_legs.get(2) is some(third) {
    "tracks of {first.track()}°, {second.track()}° and {third.track()}°"
  } else {
    "tracks of {first.track()}° and {second.track()}°"
  }

  "Iracema zigzagged, starting to the {figures.side(first.heading)}, and {tacked}. She held a heading of {first.heading.abs()}° on {tracks}, sailing for {times.sailing} s and tacking for {times.turning} s."
}

table tacks_in_words(tacks: Int) -> Text {
  0    => "didn’t tack"
  1    => "tacked once"
  2    => "tacked twice"
  else => "tacked {tacks} times"
}
