// A refused entry of the tree stops the next "Add to tally" or "Save tree".
//
// A refusal lasts until its entry is given a good value, its tree is left, or it has stopped one
// press. Undo and Redo don't end it. It isn't saved, so it stays in its own tab, until a reload.
import widgets/toasts
import ../rules/book { Step }
import ../rules/entries { Entry }
import ../rules/survey { Survey }

var unmended = List<Entry>()

pub live is_any = not @unmended.is_empty()

pub fn refuse(entry: Entry) {
  if entry.is_of_tree() and not @unmended.has(entry) { @unmended.push(entry) }
  toasts.show("{entry.label} wasn't changed. Enter {entry.quantity.allowed()}.", kind: :warning)
}

// An edit mends each entry that it changed, and one that was typed even if it reads as before.
pub fn after_edit(before: Survey, after: Survey, typed: Entry?) {
  @unmended.retain(entry => entry != typed and entry.get(before) == entry.get(after))
}

pub fn after_step(step: Step, changes_correction: Bool) {
  @unmended.retain(entry => not is_ended_by(step, changes_correction, entry))
}

// What was refused in a correction goes with it, and an example gives a whole sighting.
table is_ended_by(step: Step, changes_correction: Bool, entry: Entry) -> Bool {
  :open(_) or :start_over | _    | _                          => true
  _                       | true | _                          => true
  :show(_)                | _    | :distance or :top or :base => true
  _                       | _    | _                          => false
}

// The entries are in the order of the form.
pub data Unmended { entries: List<Entry> }

// Fails if there's a refusal, and forgets it, so that the next press records the tree as shown.
pub fn stop_once() {
  entries = Entry.all.filter(entry => @unmended.has(entry))
  @unmended.clear()
  if not entries.is_empty() { fail Unmended { entries } }
}
