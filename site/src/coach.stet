// Iracema's list of things to try, which ticks itself off.
import icons { Icon }
import ./chapters/diagram
import ./chapters/feel
import ./chapters/trim
import ./notebook
import ./plan
import ./regatta
import ./rules/goals { Chapter, Goal }
import ./rules/logbook { Trial }

fn met_now(chapter: Chapter) -> List<Goal> {
  match chapter {
    :feel => goals.met_by_winds(feel.now)
    :trim => goals.met_by_run(trim.run)
    :diagram => goals.met_by_diagram(notebook.logbook, diagram.trial, Trial.of(notebook.model.best))
    :race if regatta.is_over => goals.met_by_race(plan.drawn, plan.finish, regatta.rival_finish)
    :race => []
  }
}

pub fn is_complete(chapter: Chapter) -> Bool {
  Goal.all.all(goal => goal.chapter != chapter or notebook.done.has(goal))
}

// Goals are judged by what the chapters show, so what one sailor left there would earn her ticks
// again for the next.
fn forget_last_sailor() {
  feel.start_over()
  trim.start_over()
  diagram.start_over()
  regatta.call_off()
}

pub view Coach(chapter: Chapter) {
  var ticks_seen = notebook.done

  live met = met_now(chapter)

  task tick_off {
    restart on @met, notebook.done

    // Only starting over takes a tick away, whether that's done in this tab or in another.
    if @ticks_seen.any(goal => not notebook.done.has(goal)) { forget_last_sailor() }
    @ticks_seen = notebook.done

    for goal in @met {
      if not notebook.done.has(goal) { notebook.mark_done(goal) }
    }
  }

  <h3>"Mestra Iracema says, “Try this”"</h3>
  <ul class="goals" aria-live="polite">
    for goal in Goal.all if goal.chapter == chapter {
      is_done = notebook.done.has(goal)
      <li class.done={is_done}>
        <Icon name={if is_done { icons.circle_check } else { icons.circle }}/>
        <div>
          <span>{goal.request}</span>
          if is_done { <q>{goals.lesson(goal)}</q> }
        </div>
      </li>
    }
  </ul>
}
