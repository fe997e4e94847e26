// What a finger does on the page is tested in stage.tests and controls.tests.

const landing = PointerEvent { client_x: 100.0, client_y: 200.0 }

// What an undecided finger means by moving this many pixels, and by lifting there.
fn intents_after(right: F64, down: F64) -> (Intent, Intent) {
  now = PointerEvent { client_x: 100.0 + right, client_y: 200.0 + down }
  (on_moving(landing, now), on_lifting(landing, now))
}

test intents_after {
  0.0, 0.0    => (:undecided, :holding)
  15.0, 0.0   => (:undecided, :holding)
  16.0, 0.0   => (:holding, :scrolling)
  -16.0, 15.0 => (:holding, :scrolling)
  0.0, -16.0  => (:undecided, :scrolling)
  40.0, -40.0 => (:undecided, :scrolling)
}
