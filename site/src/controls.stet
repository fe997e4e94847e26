// The sliders and the readings that the chapters share.
import ./drawing/arrows { Ink }

// A range input, with its name and its value in words above it. It settles when it's let go.
pub view Slider(label: Str, shown: Str, amount: F64, on.slide: F64, on.settle, ...input) {
  <label class="slider">
    <span>{label}</span>
    <b aria-hidden="true">{shown}</b>
    <input
      type="range"
      aria-label={label}
      aria-valuetext={shown}
      value={amount}
      on.input={on.slide(value)}
      on.change={on.settle()}
      ...
    />
  </label>
}

// One figure in the strip under a drawing.
pub view Reading(ink: Ink, label: Str, figure: Str) {
  <div class="reading ink-{ink.name}">
    <dt>{label}</dt>
    <dd>{figure}</dd>
  </div>
}
