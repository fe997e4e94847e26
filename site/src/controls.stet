// The sliders and the readings that the chapters share.
import ./drawing/arrows { Ink }
import ./figures
import ./rules/boat { Board, Heading }
import ./rules/sail { Sheet }

// A range input, with its name and its value in words above it. It settles when it's let go.
pub view Slider(label: Str, shown: Str, amount: F64, on.slide: F64, on.settle, ...input) {
  <label class="slider">
    <span>{label}</span>
    <b aria-hidden="true">{shown}</b>
    <input
      type="range"
      aria-label={label}
      aria-valuetext={shown}
      value={amount}
      on.input={on.slide(value)}
      on.change={on.settle()}
      ...
    />
  </label>
}

// One figure in the strip under a drawing.
pub view Reading(ink: Ink, label: Str, figure: Str) {
  <div class="reading ink-{ink.name}">
    <dt>{label}</dt>
    <dd>{figure}</dd>
  </div>
}

pub view HeadingSlider(edit heading: Heading, on.settle) {
  <Slider
    label="Heading"
    shown={figures.direction(@heading)}
    min="-180"
    max="180"
    amount={F64(@heading)}
    on.slide={@heading = boat.nearest_heading(value)}
    on.settle={on.settle()}
  />
}

pub view SheetSlider(sheet: Sheet, on.slide: Sheet, on.settle) {
  <Slider
    label="Sail"
    shown="{sheet}° out"
    min="5"
    max="90"
    amount={F64(sheet)}
    on.slide={on.slide(value.to_int_clamped(5, 90))}
    on.settle={on.settle()}
  />
}

pub view BoardSlider(edit board: Board, on.settle) {
  <Slider
    label="Centerboard"
    shown="{@board}% down"
    min="0"
    max="100"
    amount={F64(@board)}
    on.slide={@board = value.to_int_clamped(0, 100)}
    on.settle={on.settle()}
  />
}
