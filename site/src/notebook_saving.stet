// The notebooks, which the browser saves. They're kept for the visit even if it won't.
import json { Json }
import storage
import ./experiments { Experiment }
import ./notebook_rules { Mention, Notebook }
import ./reading { Reading }

data Notes { notebooks: Map<Experiment, Notebook> = Map() }
Notes is Json

fn read_notes(text: Str) -> Notes? {
  if json.try_decode<Notes>(text) is some(notes) { return notes }
  damaged = json.parse(text) catch _ { return none }
  var notes = Notes {}
  for pair in try damaged.at("notebooks").as_list() {
    if Experiment.from_name(pair.item(0).as_text() else continue) is some(experiment) {
      notes.notebooks[experiment] = Notebook.salvaged(pair.item(1))
    }
  }

  notes
}

// This area outlasts a crash of the browser.
live saved =
  storage.slot("notebooks", Notes {}, from_text: read_notes, area: :unsent, shows_notice: false)

pub live is_unsaved = @saved.has_failed
pub live is_unreadable = @saved.is_unreadable

// The entry for each experiment's last finished trial.
pub var mentions = Map<Experiment, Mention>()

pub fn notebook_of(experiment: Experiment) -> Notebook {
  @saved.value.notebooks.get(experiment) else Notebook()
}

fn Notes.open(edit self, experiment: Experiment) -> edit Notebook {
  @notebooks.get_or_insert(experiment, Notebook())
}

pub fn write(reading: Reading) {
  experiment = reading.design.experiment
  @mentions[experiment] = @saved.change(notes => notes.open(experiment).write(reading))
}

pub fn delete(experiment: Experiment, number: Int) {
  @saved.change(notes => notes.open(experiment).delete(number))
}

// It returns false if there's no room for another pin.
pub fn pin(experiment: Experiment, number: Int) -> Bool {
  @saved.change(notes => notes.open(experiment).pin(number))
}

pub fn unpin(experiment: Experiment, number: Int) {
  @saved.change(notes => notes.open(experiment).unpin(number))
}
