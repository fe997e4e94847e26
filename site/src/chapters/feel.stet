// The first chapter, where two arrows add up to the wind that's felt on deck.
import ../controls { HeadingSlider, Reading, Slider }
import ../drawing/arrows { Arrow, Breeze, Handle, Ink, Label }
import ../drawing/frame { Frame }
import ../drawing/jangada { Jangada, Rig }
import ../drawing/stage { Stage }
import ../drawing/water { Waves }
import ../figures
import ../rules/boat
import ../rules/sail
import ../rules/vector { Vector }
import ../rules/winds { Winds }

const pixels_per_knot = 18.0
const lightest_wind = 4.0
const strongest_wind = 15.0
const widest_shift = 45
const fastest_boat = 8.0

type Grip = wind | boat

const opening = Winds { wind_knots: 14.0, wind_from: 0, boat_knots: 6.5, heading: 65 }

pub var now = opening

pub fn reset_controls() { @now = opening }

pub view Feel() {
  <div class="intro">
    <h2>"The sail only knows the wind it feels"</h2>
    <p>
      "Run along the beach on a still day, and you feel a breeze on your face. A jangada, the "
      "sailing raft of northeastern Brazil, makes its own headwind too. Drag the two ringed arrows "
      "to see how that adds to the true wind."
    </p>
  </div>
  <Frame>
    <Triangle/>
    <dl class="readings">
      <Reading ink={:plain} label="True wind" figure={figures.rough_knots(@now.wind_knots)}/>
      <Reading ink={:felt} label="Felt wind" figure={figures.rough_knots(@now.on_deck().speed())}/>
      <Reading ink={:felt} label="Felt off the bow" figure={angle_text(@now)}/>
      <Reading
        ink={:drive}
        label="The sail"
        figure={if @now.has_drive() { "Drives" } else { "No drive" }}
      />
    </dl>
  </Frame>
  <div class="panel"><Sliders/></div>
}

fn angle_text(shown: Winds) -> Text {
  if shown.is_calm() { "Calm" } else { figures.degrees(shown.on_deck().degrees_off_bow()) }
}

view Sliders() {
  <div class="sliders">
    <HeadingSlider heading={edit @now.heading}/>
    <Slider
      label="Boat’s speed"
      shown={figures.rough_knots(@now.boat_knots)}
      min="0"
      max={fastest_boat}
      step="0.1"
      amount={@now.boat_knots}
      on.slide={@now.boat_knots = value}
    />
    <Slider
      label="Wind from"
      shown={figures.direction(@now.wind_from)}
      min={-widest_shift}
      max={widest_shift}
      amount={F64(@now.wind_from)}
      on.slide={@now.wind_from = boat.nearest_heading(value)}
    />
    <Slider
      label="Wind’s speed"
      shown={figures.rough_knots(@now.wind_knots)}
      min={lightest_wind}
      max={strongest_wind}
      step="0.1"
      amount={@now.wind_knots}
      on.slide={@now.wind_knots = value}
    />
  </div>
}

fn drag(grip: Grip, tip: Vector) {
  knots = (tip.length() / pixels_per_knot).round_to(1)
  match grip {
    :wind => {
      @now.wind_knots = knots.clamp(lightest_wind, strongest_wind)
      @now.wind_from =
        boat.nearest_heading((tip * -1.0).bearing()).clamp(-widest_shift, widest_shift)
    }
    :boat => {
      @now.boat_knots = min(knots, fastest_boat)
      if knots > 0.0 { @now.heading = boat.nearest_heading(tip.bearing()) }
    }
  }
}

view Triangle() {
  var grip: Grip? = none

  live wind = @now.true_wind() * pixels_per_knot
  live motion = @now.motion() * pixels_per_knot
  live felt = @now.felt_wind() * pixels_per_knot
  live handles: List<Vector> = [@wind, @motion]
  live rig = Rig {
    heading: F64(@now.heading),
    side: boat.leeward_side(F64(@now.off_wind())),
    sheet: F64(@now.sheet()),
    shape: sail.shape(@now.on_deck(), @now.sheet()),
  }

  <Stage
    label="The true wind and the boat’s headwind, joined tip to tail to make the felt wind"
    origin={Vector { x: 360.0, y: 175.0 }}
    handles={@handles}
    on.press={@grip = stage.nearest_handle(@handles, value).map(i => Grip.all[i])}
    on.move={if @grip is some(grip) { drag(grip, value) }}
  >
    <Waves/>
    <polygon class="shading" points="0,0 {@wind.x},{@wind.y} {@felt.x},{@felt.y}"/>
    if not @now.is_calm() {
      <Breeze ink={:felt} from={@felt.bearing() + 180.0} near={55.0} far={190.0}/>
    }
    <Arrow ink={:plain} to={@wind}/>
    <Arrow ink={:felt} to={@felt}/>
    <Arrow ink={:motion} from={@wind} to={@felt} is_dashed={true}/>
    <Arrow ink={:motion} to={@motion}/>
    <Jangada rig={@rig} size={1.15}/>
    <Handle ink={:plain} at={@wind}/>
    <Handle ink={:motion} at={@motion}/>
    <SideLabel ink={:plain} text="true wind" from={@wind * 0.3} to={@wind} side={-@rig.side}/>
    <SideLabel ink={:felt} text="felt wind" from={@felt * 0.3} to={@felt} side={@rig.side}/>
    if @now.boat_knots > 0.0 {
      <SideLabel ink={:motion} text="headwind" from={@wind} to={@felt} side={-@rig.side}/>
    }
    <Label
      ink={:motion}
      text="boat’s motion"
      at={@motion}
      away={Vector { x: @rig.side }}
      gap={28.0}
    />
  </Stage>
}

// A label halfway along an arrow, on its right if `side` is 1, and on its left if that's -1.
view SideLabel(ink: Ink, text: Str, from: Vector, to: Vector, side: F64) {
  <Label
    ink={ink}
    text={text}
    at={(from + to) * 0.5}
    away={vector.toward((to - from).bearing() + 90.0, side)}
  />
}
