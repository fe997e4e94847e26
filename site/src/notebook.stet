// The state that the chapters share, which lasts through a reload.
import storage
import ./rules/boat { Setting }
import ./rules/goals { Goal }
import ./rules/notes { Notes }
import ./rules/survey { Survey }

live saved = storage.slot("jangada-notes", Notes {})
live tried = @saved.value.tried

pub live logbook = notes.logbook_of(@tried)
pub live done = @saved.value.done
pub live model = Survey()

pub fn add_trials(settings: [Setting]) { @saved.change(it => it.add_trials(settings)) }

pub fn clear_trials() { @saved.change(it => it.tried.clear()) }

pub fn mark_done(goal: Goal) { @saved.change(it => it.done.push(goal)) }

pub fn erase() { @saved.set(Notes {}) }
