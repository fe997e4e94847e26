// What the browser keeps of the reader's work.
import json { Json }
import ./boat { Setting }
import ./goals { Goal }
import ./logbook { Logbook, Trial }

// A trial is saved as its setting, so its figures always come from the model as it is today.
pub data Notes { tried: List<Setting> = [], done: List<Goal> = [] }
pub Notes is Json

pub fn Notes.add_trials(edit self, settings: [Setting]) {
  // Nothing is saved that wasn't tried, and no heading is saved twice.
  claim every saved in @tried { (old @tried).has(saved) or settings.has(saved) }
  claim every later in 0..@tried.size {
    every earlier in 0..later {
      not boat.point_the_same_way(@tried[earlier].heading, @tried[later].heading)
    }
  }

  // Saving loses no heading and no progress upwind, from a new run or an old one.
  claim every setting in settings { stands_for(@tried, setting) }
  claim every setting in old @tried { stands_for(@tried, setting) }
  claim @done == old @done

  @tried = logbook_of(@tried + settings).trials.values().map(trial => trial.setting)
}

// Whether a saved run has this setting's heading, and gains as much ground as it does, if any.
spec fn stands_for(saved: [Setting], setting: Setting) -> Bool {
  any kept in saved {
    boat.point_the_same_way(kept.heading, setting.heading)
      and trial_of(kept).gain >= trial_of(setting).gain
  }
}

pub fn logbook_of(tried: [Setting]) -> Logbook {
  claim every setting in tried { result.remembers(Trial.of(boat.settle(setting))) }

  // Each point is a run that was tried, with the figures that the model gives it.
  claim every _, trial in result.trials {
    tried.has(trial.setting) and trial == trial_of(trial.setting)
  }

  var book = Logbook()
  for setting in tried { book.record(trial_of(setting)) }
  book
}

fn trial_of(setting: Setting) -> Trial { Trial.of(boat.settle(setting)) }

// The whole rule, from the runs that were tried to the heading that's recommended.
pub proof fn the_best_run_tried_is_recommended(tried: [Setting]) {
  spec advice = logbook_of(tried).recommended()
  claim (advice is none) == (every setting in tried { trial_of(setting).gain == 0.0 })
  claim if advice is some(best) { tried.has(best.setting) and best == trial_of(best.setting) }
  claim if advice is some(best) {
    every setting in tried { trial_of(setting).gain <= best.gain }
  }
}

// This is in the model's own figures, so it doesn't rest on how a trial rounds or ranks them.
pub proof fn no_run_tried_outclimbs_the_recommended(tried: [Setting]) {
  claim if logbook_of(tried).recommended() is some(best) {
    every setting in tried {
      not (boat.settle(setting).upwind() > boat.settle(best.setting).upwind())
    }
  }

  the_best_run_tried_is_recommended(tried)
}

fn after_saving(notes: Notes, settings: [Setting]) -> Notes {
  var saved = notes
  saved.add_trials(settings)
  saved
}

// Saving drops some runs, but what's left recommends as much progress as all of them would have.
pub proof fn saving_keeps_the_best_run(notes: Notes, settings: [Setting]) {
  spec advice = logbook_of(after_saving(notes, settings).tried).recommended()
  spec all_runs = notes.tried + settings
  claim (advice is none) == (every setting in all_runs { trial_of(setting).gain == 0.0 })
  claim if advice is some(best) {
    all_runs.has(best.setting) and best == trial_of(best.setting)
  }

  claim if advice is some(best) {
    every setting in all_runs { trial_of(setting).gain <= best.gain }
  }

  saved = after_saving(notes, settings).tried
  the_best_run_tried_is_recommended(saved)
  prove every setting in all_runs { stands_for(saved, setting) }
}
