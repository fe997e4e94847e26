// The sliders and the readings that the chapters share.
import browser
import ./drawing/arrows { Ink }
import ./drawing/finger { Intent }
import ./figures
import ./rules/boat { Board, Heading }
import ./rules/sail { Sheet }

// A range input jumps to a finger as soon as it lands, even one that goes on to scroll the page. So
// that first amount is withheld until the finger takes hold, as on a drawing. Here the browser
// judges its moves: it sends another amount for one that's sideways, and cancels one that scrolls.
data Press { intent: Intent, withheld: F64? = none }

// A range input, with its name and its value in words above it. It settles when it's let go.
pub view Slider(label: Str, shown: Str, amount: F64, on.slide: F64, on.settle, ...input) {
  var press: Press? = none

  live thumb = @press?.withheld else amount

  fn land(touch: TouchEvent) { @press = Press { intent: finger.on_landing(touch) } }

  fn slide(to: F64) {
    if edit @press is some(press) and press.withheld is none {
      press.withheld = to
    } else {
      take_hold(to)
    }
  }

  // A finger that's still undecided has tapped.
  fn lift() {
    lifted = @press.take() else return
    if lifted.intent == :undecided and lifted.withheld is some(to) { take_hold(to) }
  }

  fn take_hold(at: F64) {
    @press = none
    on.slide(at)
  }

  <label class="slider">
    <span>{label}</span>
    <b aria-hidden="true">{shown}</b>
    <input
      type="range"
      aria-label={label}
      aria-valuetext={shown}
      value={@thumb}
      on.mount={element.on_touchstart(touch => land(touch), passive: false)}
      on.input={slide(value)}
      on.pointerup={lift()}
      on.pointercancel={@press = none}
      on.change={on.settle()}
      ...
    />
  </label>
}

// One figure in the strip under a drawing.
pub view Reading(ink: Ink, label: Str, figure: Str) {
  <div class="reading ink-{ink.name}">
    <dt>{label}</dt>
    <dd>{figure}</dd>
  </div>
}

pub view HeadingSlider(edit heading: Heading, on.settle) {
  <Slider
    label="Heading"
    shown={figures.direction(@heading)}
    min="-180"
    max="180"
    amount={F64(@heading)}
    on.slide={@heading = boat.nearest_heading(value)}
    on.settle={on.settle()}
  />
}

pub view SheetSlider(sheet: Sheet, on.slide: Sheet, on.settle) {
  <Slider
    label="Sail"
    shown="{sheet}° out"
    min={sail.tightest}
    max={sail.loosest}
    amount={F64(sheet)}
    on.slide={on.slide(value.to_int_clamped(sail.tightest, sail.loosest))}
    on.settle={on.settle()}
  />
}

pub view BoardSlider(edit board: Board, on.settle) {
  <Slider
    label="Centerboard"
    shown="{@board}% down"
    min="0"
    max="100"
    amount={F64(@board)}
    on.slide={@board = value.to_int_clamped(0, 100)}
    on.settle={on.settle()}
  />
}
