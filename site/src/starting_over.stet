// Starting over, since one device may be handed round a whole crew. It has two halves. The tab
// that's asked erases what's saved, and reloads. Every open tab that had ticks, that one included,
// then sees them go, and puts its controls back.
import browser
import widgets/dialog
import ./chapters/diagram
import ./chapters/feel
import ./chapters/trials
import ./chapters/trim
import ./notebook
import ./plan
import ./regatta
import ./rules/goals { Goal }

var ticks_seen: List<Goal> = []

pub action ask_and_erase() {
  skip if running

  detail =
    "This erases your speed diagram, your course and your ticks, and brings back the usual race."
  if await dialog.confirm("Start over?", detail: detail, accept: "Erase", is_destructive: true) {
    notebook.erase()
    plan.erase()
    window.location.reload()
  }
}

// Only starting over takes a tick away, whether that's done in this tab or in another. Goals are
// judged by what the chapters show, so what one sailor left there would earn her ticks again for
// the next. That's why the coach calls this each time, just before it gives any.
pub fn reset_if_ticks_were_erased() {
  if @ticks_seen.any(goal => not notebook.done.has(goal)) {
    feel.reset_controls()
    trim.reset_controls()
    diagram.reset_controls()
    trials.forget_cleared()
    regatta.call_off()
  }

  @ticks_seen = notebook.done
}
