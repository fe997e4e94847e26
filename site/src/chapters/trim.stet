// The second chapter, where the sail's force is split into drive and a sideways push.
import ../controls { BoardSlider, HeadingSlider, Reading, SheetSlider }
import ../drawing/arrows { Arrow, Breeze, Handle, Label, TradeWind }
import ../drawing/board { BoardInset }
import ../drawing/forces { Forces, Split }
import ../drawing/frame { Frame }
import ../drawing/jangada { Jangada, Rig }
import ../drawing/stage { Stage }
import ../drawing/water { MovingWater }
import ../figures
import ../notebook
import ../rules/boat { Run, Setting }
import ../rules/logbook { Trial }
import ../rules/sail
import ../rules/survey
import ../rules/vector { Vector, toward }

const boat_size = 2.0
const ring_radius = 240.0
const pixels_per_knot = 34.0

// Any closer to the wind than this many degrees, even the best trim gains no ground.
const closest_useful_heading = 25

// A sail that's further out than this has too little sheet left to be worth letting out.
const nearly_right_out = sail.loosest - 5

type Grip = bow | boom | force | board

// The boom swings round the mast as far as the pointer does, so it keeps the angle between them.
data Hold { grip: Grip, degrees_to_boom: F64 }

// The lesson starts with something to mend: the sail is too tight, and the board is nearly up.
const opening = Setting { heading: 68, sheet: 17, board: 10 }

var setting = opening

pub live run = boat.settle(@setting)
live trial = Trial.of(@run)
live rig = Rig.of(@run)
live split = Split.of(@run.force(), @rig, boat_size)
live handles = Grip.all.map(grip => handle_of(grip))

pub fn reset_controls() { @setting = opening }

fn log_run() { notebook.add_trials([@setting]) }

pub view Trim() {
  <div class="intro">
    <h2>"A little drive, and a lot of shove"</h2>
    <p>
      "A sail pushes at right angles to its boom. Only the part along the hull drives the raft, and "
      "the rest makes it slip sideways. The centerboard, or "<i lang="pt">"bolina"</i>
      ", resists that slip. Drag any ring to steer, trim or lower the board."
    </p>
  </div>
  <Frame>
    <Deck/>
    <dl class="readings">
      <Reading ink={:drive} label="Drive" figure={figures.newtons(@run.force().drive)}/>
      <Reading ink={:slip} label="Sideways push" figure={figures.newtons(@run.force().side)}/>
      <Reading ink={:drive} label="Speed ahead" figure={figures.knots(@trial.headway)}/>
      <Reading ink={:slip} label="Sideways slip" figure={figures.knots(@trial.slip)}/>
    </dl>
  </Frame>
  <div class="panel">
    <div class="sliders">
      <HeadingSlider heading={edit @setting.heading} on.settle={log_run()}/>
      <SheetSlider sheet={@setting.sheet} on.slide={@setting.sheet = value} on.settle={log_run()}/>
      <BoardSlider board={edit @setting.board} on.settle={log_run()}/>
    </div>
    <p class="callout" role="status">{advice(@run)}</p>
  </div>
}

fn advice(shown: Run) -> Text {
  if shown.setting.heading.abs() < closest_useful_heading {
    return "You’re too close to the wind for any trim to work. Steer further from it."
  }

  match shown.shape() {
    :flapping => "The sail is flapping like a flag. Haul it in."
    :stalled if shown.setting.sheet > nearly_right_out =>
      "With the wind behind, the sail is simply pushed along."
    :stalled => "The sail is too tight, and has stalled. Let it out."
    :drawing if shown.headway <= 0.0 =>
      "The sail has wind in it, but too little drive to move ahead."
    :drawing =>
      "The sail is drawing. You travel {figures.degrees(shown.leeway())} off where you point."
  }
}

fn handle_of(grip: Grip) -> Vector {
  match grip {
    :bow => toward(@rig.heading, ring_radius)
    :boom => @rig.boom_end(boat_size)
    :force => @split.tip()
    :board => board.tip(@setting.board)
  }
}

fn bearing_from_mast(point: Vector) -> F64 { (point - @rig.mast(boat_size)).bearing() }

fn take_hold(point: Vector) -> Hold? {
  nearest = try stage.nearest_handle(@handles, point)
  to_boom = bearing_from_mast(handle_of(:boom)) - bearing_from_mast(point)
  Hold { grip: Grip.all[nearest], degrees_to_boom: to_boom }
}

fn drag(hold: Hold, point: Vector) {
  match hold.grip {
    :bow => @setting.heading = boat.nearest_heading(point.bearing())
    :boom | :force =>
      @setting.sheet = @rig.sheet_for(bearing_from_mast(point) + hold.degrees_to_boom)
    :board => @setting.board = board.depth_at(point)
  }
}

view Deck() {
  var hold: Hold? = none

  live bow = handle_of(:bow)
  live motion = survey.velocity(@run) * pixels_per_knot
  live felt_from = @rig.heading - @rig.side * @run.felt_wind().degrees_off_bow()

  <Stage
    label="A jangada from above, with the sail’s force split into drive and a sideways push"
    origin={Vector { x: 360.0, y: 285.0 }}
    handles={@handles}
    on.press={@hold = take_hold(value)}
    on.move={if @hold is some(hold) { drag(hold, value) }}
    on.release={if @hold is not none { log_run() }}
  >
    <MovingWater velocity={survey.velocity(@run)}/>
    <TradeWind at={Vector { x: 218.0, y: -265.0 }}/>
    <circle class="grid" r={ring_radius}/>
    <path class="guide" d="M0 0 L{@bow.x} {@bow.y}"/>
    <Breeze ink={:felt} from={@felt_from} near={110.0} far={225.0}/>
    <Label
      ink={:felt}
      text="felt wind"
      at={toward(@felt_from, 190.0)}
      away={Vector { x: -@rig.side }}
      gap={50.0}
    />
    <BoardInset board={@setting.board}/>
    <Arrow ink={:motion} to={@motion}/>
    <Jangada rig={@rig} size={boat_size}/>
    if @run.speed() > 3.5 {
      // Off the wind, the drive's arrow takes the room to leeward.
      (at, angle) = if @setting.heading.abs() > 75 {
        (toward(@motion.bearing(), 140.0), -90.0)
      } else {
        (@motion, 50.0)
      }
      <Label
        ink={:motion}
        text="motion"
        at={at}
        away={toward(@motion.bearing() + @rig.side * angle, 1.0)}
        gap={26.0}
      />
    }
    <Forces split={@split}/>
    for held in Grip.all {
      <g class="grip-{held.name}"><Handle ink={:plain} at={handle_of(held)}/></g>
    }
    <Label ink={:plain} text="steer" at={@bow} away={Vector { y: -1.0 }} gap={32.0}/>
  </Stage>
}
