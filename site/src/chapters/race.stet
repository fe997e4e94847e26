// The last chapter, where the reader draws a zigzag and races it.
import ../controls { Reading }
import ../figures
import ../plan
import ../rules/timetable { Turn }
import ./chart { Chart, ChartTools }

pub view Race() {
  <div class="intro">
    <h2>"Race Mestra Iracema to the mark"</h2>
    <p>
      "Click the sea to add a turn, and drag one to move it. Your crew trims and lowers the board. "
      "A tack, which swaps the wind to your other side, costs {Turn.tack.seconds} seconds, and any "
      "other turn costs {Turn.bend.seconds}."
    </p>
  </div>
  <figure>
    <Chart></Chart>
    <dl class="readings">
      <Reading ink={:plain} label="Your legs" figure={figures.seconds(plan.finish?.sailing)}/>
      <Reading ink={:slip} label="+ your turns" figure={figures.seconds(plan.finish?.turning)}/>
      <Reading ink={:drive} label="= your finish" figure={figures.seconds(plan.finish?.total)}/>
    </dl>
  </figure>
  <div class="panel">
    <div class="row"><ChartTools/></div>
  </div>
}
