// The controls that set the current and how Iracema races, or bring back the usual race.
import ../controls { Slider }
import ../figures
import ../plan
import ../rules/current

pub view Settings() {
  // The chapter can change while the slider is held, and then it's never let go.
  task end_drag_on_leaving {
    on_exit(() => plan.end_drag())
    await sleep(forever)
  }

  <Slider
    label="Current"
    shown={figures.current(plan.drawn.current)}
    min="-1"
    max="1"
    step="0.1"
    amount={current.drift(plan.drawn.current).x}
    on.slide={plan.slide_current(current.nearest(value))}
    on.settle={plan.end_drag()}
  />
  <div class="row">
    <label>
      <input
        type="checkbox"
        role="switch"
        checked={plan.drawn.rival_races_hard}
        on.change={plan.set_rival_races_hard(checked)}
      />
      "Iracema races hard"
    </label>
    <button
      class="ghost small"
      disabled={plan.drawn.is_usual_race()}
      on.click={plan.restore_usual_race()}
    >
      "Usual race"
    </button>
  </div>
}
