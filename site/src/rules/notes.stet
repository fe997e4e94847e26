// What the browser keeps of the reader's work.
import json { Json }
import ./boat { Setting }
import ./logbook { Logbook, Trial }

// Only the settings are saved, so every figure on the page comes from the model as it is today.
pub data Notes { tried: List<Setting> = [] }
pub Notes is Json

pub fn Notes.add_trials(edit self, settings: [Setting]) {
  @tried = logbook_of(@tried + settings).trials.values().map(trial => trial.setting)
}

pub fn logbook_of(tried: [Setting]) -> Logbook {
  var book = Logbook()
  for setting in tried { book.record(Trial.of(boat.settle(setting))) }
  book
}
