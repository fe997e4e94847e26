// Iracema's list of things to try, which ticks itself off.
import icons { Icon }
import ./chapters/diagram
import ./chapters/feel
import ./chapters/trim
import ./notebook
import ./plan
import ./regatta
import ./rules/goals { Chapter, Goal }
import ./rules/logbook { Trial }
import ./starting_over

fn met_now(chapter: Chapter) -> List<Goal> {
  match chapter {
    :feel => goals.met_by_winds(feel.now)
    :trim => goals.met_by_run(trim.run)
    :diagram => goals.met_by_diagram(notebook.logbook, diagram.trial, Trial.of(notebook.model.best))
    :race if regatta.is_over => goals.met_by_race(plan.drawn, plan.finish, regatta.rival_finish)
    :race => []
  }
}

pub fn is_complete(chapter: Chapter) -> Bool {
  Goal.all.all(goal => goal.chapter != chapter or notebook.done.has(goal))
}

pub view Coach(chapter: Chapter) {
  live met = met_now(chapter)

  task keep_ticks_up_to_date {
    restart on @met, notebook.done

    // This comes first, so that the last sailor's controls earn the next one nothing.
    starting_over.reset_if_ticks_were_erased()
    for goal in @met {
      if not notebook.done.has(goal) { notebook.mark_done(goal) }
    }
  }

  <h3>"Mestra Iracema says, “Try this”"</h3>
  <ul class="goals" aria-live="polite">
    for goal in Goal.all if goal.chapter == chapter {
      is_done = notebook.done.has(goal)
      <li class.done={is_done}>
        <Icon name={if is_done { icons.circle_check } else { icons.circle }}/>
        <div>
          <span>{goal.request}</span>
          if is_done { <q>{goals.lesson(goal)}</q> }
        </div>
      </li>
    }
  </ul>
}
