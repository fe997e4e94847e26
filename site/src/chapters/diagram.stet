// The third chapter, where each heading that's tried becomes a point of a speed diagram.
import ../controls { BoardSlider, HeadingSlider, Reading, SheetSlider }
import ../drawing/arrows { Handle, TradeWind }
import ../drawing/buoy { Mark }
import ../drawing/frame { Frame }
import ../drawing/jangada { Jangada, Rig }
import ../drawing/polar { Breakdown, ModelCurve, Points, Rings }
import ../drawing/stage { Stage }
import ../figures
import ../notebook
import ../rules/boat { Setting }
import ../rules/logbook { Logbook, Trial }
import ../rules/sail { Sheet }
import ../rules/survey
import ../rules/vector { Vector, toward }
import ./trials { Trials }

const steering_radius = 75.0
const opening = Setting { heading: 35, sheet: 15, board: 100 }

var setting = opening
var crew_trims = true
var shows_model = false

live run = if @crew_trims {
  survey.best_trim(@setting.heading, @setting.board)
} else {
  boat.settle(@setting)
}

pub live trial = Trial.of(@run)

pub fn reset_controls() {
  @setting = opening
  @crew_trims = true
  @shows_model = false
}

fn log_run() { notebook.add_trials([@run.setting]) }

fn trim_by_hand(sheet: Sheet) {
  @setting.sheet = sheet
  @crew_trims = false
}

fn let_crew_trim() {
  @crew_trims = true
  log_run()
}

pub view Diagram() {
  <div class="intro">
    <h2>"Which heading climbs fastest?"</h2>
    <p>
      "Click or drag on the diagram to steer, and let go to add a point. Faster runs lie further "
      "out, but here the mark is straight upwind, so the one to look for is the "
      <em>"highest"</em>
      ". The spokes measure the "
      <em>"track"</em>
      ", where the boat really goes after slip."
      if notebook.done.has(:best_angle) {
        " That’s why the point for a heading of 48° lies by the 60° spoke."
      }
    </p>
  </div>
  <Frame>
    <Plot/>
    <dl class="readings">
      <Reading ink={:plain} label="Heading" figure={figures.direction(@setting.heading)}/>
      <Reading ink={:plain} label="Speed ahead" figure={figures.knots(@trial.headway)}/>
      <Reading ink={:slip} label="Sideways slip" figure={figures.knots(@trial.slip)}/>
      <Reading ink={:drive} label="Progress upwind" figure={figures.knots(@trial.upwind)}/>
    </dl>
  </Frame>
  <div class="panel">
    <Controls/>
    <p class="callout" role="status">{recommendation(notebook.logbook)}</p>
    if not notebook.logbook.trials.is_empty() { <Trials/> }
  </div>
}

fn recommendation(book: Logbook) -> Text {
  if book.trials.is_empty() { return "There are no points yet. Try a heading." }
  best = book.recommended() else return "None of your runs has gained ground upwind yet."
  (heading, upwind) = (figures.direction(best.setting.heading), figures.knots(best.upwind))
  "Recommended: {heading}. Of the headings you’ve tried, it gains the most after slip, {upwind}."
}

view Controls() {
  <div class="sliders">
    <HeadingSlider heading={edit @setting.heading} on.settle={log_run()}/>
    <SheetSlider sheet={@run.setting.sheet} on.slide={trim_by_hand(value)} on.settle={log_run()}/>
    <BoardSlider board={edit @setting.board} on.settle={log_run()}/>
    <div class="switches">
      <label>
        <input
          type="checkbox"
          role="switch"
          checked={@crew_trims}
          on.change={if checked { let_crew_trim() } else { trim_by_hand(@run.setting.sheet) }}
        />
        "The crew trims the sail"
      </label>
      <label>
        <input type="checkbox" role="switch" checked={edit @shows_model}/>"Show the model’s curve"
      </label>
    </div>
  </div>
}

fn steer(point: Vector) { @setting.heading = boat.nearest_heading(point.bearing()) }

view Plot() {
  live bow = toward(F64(@setting.heading), steering_radius)

  <Stage
    label="A speed diagram with {notebook.logbook.trials.size.with_noun("point", "points")}"
    origin={Vector { x: 360.0, y: 305.0 }}
    handles={[@bow]}
    on.press={steer(value)}
    on.move={steer(value)}
    on.release={log_run()}
  >
    <Rings/>
    <TradeWind at={Vector { x: -332.0, y: -285.0 }}/>
    <Mark at={Vector { y: -250.0 }}/>
    if @shows_model { <ModelCurve model={notebook.model}/> }
    <Breakdown trial={@trial}/>
    <Jangada rig={Rig.of(@run)} size={0.7}/>
    <Points logbook={notebook.logbook}/>
    <Handle ink={:plain} at={@bow}/>
  </Stage>
}
