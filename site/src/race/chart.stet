// The chart that the course is drawn on.
import ../drawing/arrows { TradeWind }
import ../drawing/bay { Beach, Route, Scale, Stream }
import ../drawing/buoy { Mark }
import ../drawing/layout { NameTag }
import ../drawing/leg_labels { LegLabels }
import ../drawing/stage { Stage }
import ../drawing/water { Waves }
import ../figures
import ../plan
import ../regatta
import ../rules/vector { Vector }
import ./guides { Guides }
import ./keys { Handles }
import ./pointer

live mark = plan.drawn.mark.point()
live rival_boat = regatta.clock.map(_ => regatta.rival_pose.at)
pub live words = layout.arrange(@mark, regatta.pose.at, @rival_boat)

pub view Chart(children: view()) {
  // After a mousedown, the browser would move the focus to whatever is drawn on top, or off the
  // chart. That's cancelled, so the keys stay with the turn or the mark that was pressed.
  <Stage
    label="A chart of the bay, with the mark {figures.whereabouts(plan.drawn.mark)}"
    origin={Vector { x: 360.0, y: 490.0 }}
    handles={pointer.handles}
    on.press={pointer.press(value)}
    on.move={plan.drag_to(value)}
    on.release={pointer.release()}
    on.mousedown={event.prevent_default()}
  >
    <Waves/>
    if regatta.clock is none { <Guides/> }
    <Beach/>
    <Scale/>
    <Stream current={plan.drawn.current}/>
    <TradeWind at={Vector { x: @words.wind_key.left + 13.0, y: @words.wind_key.top + 6.0 }}/>
    <Route legs={plan.legs}/>
    <Mark at={@mark} is_named={false}/>
    children()
    <NameTag name={@words.mark} text="the mark"/>
    if not regatta.is_running { <LegLabels legs={plan.legs} words={@words}/> }
    <Handles/>
  </Stage>
}
