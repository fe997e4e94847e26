// What the browser keeps of the reader's work.
import json { Json }
import ./boat { Setting }
import ./goals { Goal }
import ./logbook { Logbook, Trial }

// A trial is saved as its setting, so its figures always come from the model as it is today.
pub data Notes { tried: List<Setting> = [], done: List<Goal> = [] }
pub Notes is Json

pub fn Notes.add_trials(edit self, settings: [Setting]) {
  @tried = logbook_of(@tried + settings).trials.values().map(trial => trial.setting)
}

pub fn logbook_of(tried: [Setting]) -> Logbook {
  claim every setting in tried { result.remembers(Trial.of(boat.settle(setting))) }

  var book = Logbook()
  for setting in tried { book.record(Trial.of(boat.settle(setting))) }
  book
}
