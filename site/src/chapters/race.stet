// The last chapter, where the reader draws a zigzag and races it.
import ../controls { Reading }
import ../drawing/bay { Racer }
import ../drawing/frame { Frame }
import ../drawing/layout { NameTag }
import ../figures
import ../plan
import ../race/chart { Chart }
import ../race/commentary { Commentary }
import ../race/legs { Legs }
import ../race/settings { Settings }
import ../race/toolbar { Toolbar }
import ../regatta
import ../rules/replay
import ../rules/timetable { Turn }

pub view Race() {
  <div class="intro">
    <h2>"Race Mestra Iracema to the mark"</h2>
    <p>
      "She zigzags at the best steady angle that the model found, unless one straight leg will do. "
      "Click the sea to add your own turns. Move them, or the mark, by dragging or with the arrow "
      "keys (Shift for small steps). Tacking from one side of the wind to the other costs "
      "{Turn.tack.seconds} seconds, and any other turn costs {Turn.bend.seconds}."
    </p>
  </div>
  <Frame>
    <Chart><Fleet/></Chart>
    <dl class="readings">
      <Reading ink={:plain} label="Your legs" figure={figures.seconds(plan.finish?.sailing)}/>
      <Reading ink={:slip} label="+ your turns" figure={figures.seconds(plan.finish?.turning)}/>
      <Reading ink={:drive} label="= your finish" figure={figures.seconds(plan.finish?.total)}/>
      <Reading
        ink={:felt}
        label="Iracema’s finish"
        figure={
          if regatta.rival_pose.doing == :finished {
            figures.seconds(regatta.rival_finish.total)
          } else {
            "?"
          }
        }
      />
    </dl>
  </Frame>
  <div class="panel">
    <div class="row tools">
      <button class="primary" on.click={press_start(event)}>
        if regatta.is_running {
          "Skip to the end"
        } else if regatta.is_over {
          "Race again"
        } else {
          "Start the race"
        }
      </button>
      <Toolbar/>
    </div>
    <div class="row setup"><Settings/></div>
    <Commentary/>
    <Legs label="Your legs, one by one" legs={plan.legs}/>
    if regatta.is_over { <Legs label="Iracema’s legs" legs={regatta.rival_legs}/> }
  </div>
}

fn press_start(event: PointerEvent) {
  // The second half of a double click mustn't skip the race that the first half started.
  if event.click_count > 1 { return }
  if regatta.is_running { regatta.skip_to_finish() } else { regatta.start() }
}

view Fleet() {
  if regatta.clock is not none {
    <Racer ink={:felt} stripe="#c2338f" legs={regatta.rival_legs} pose={regatta.rival_pose}/>
  }
  <Racer ink={:plain} stripe="#d9532c" legs={plan.legs} pose={regatta.pose}/>

  // The words come after both boats, so that neither trail covers them.
  if regatta.clock is some(clock) {
    <text
      class="clock"
      x={chart.words.clock.right - 5.0}
      y={chart.words.clock.top + 22.0}
      text-anchor="end"
    >
      {figures.seconds(replay.second_at(clock))}
    </text>
  }
  if chart.words.rival is some(name) {
    <g class="name ink-felt"><NameTag name={name} text="Iracema"/></g>
  }
  <g class="name ink-plain"><NameTag name={chart.words.you} text="you"/></g>
}
