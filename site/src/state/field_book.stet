// The field book, which is all that she has entered, and the steps that change it.
import ../rules/book { Book }
import ../rules/entries { Entry }
import ../rules/examples { Example, TaperPreset }
import ../rules/tally { Number, Tally, tree_of }
import ./editing
import ./history
import ./refusals
import ./saved_survey
import ./saved_tally

pub live survey = saved_survey.survey
pub live correction = saved_survey.correction
pub live tally = saved_tally.tally
pub live book = Book { survey: @survey, correction: @correction, tally: @tally }
pub live offered_number = @correction?.number else @tally.next_number()

pub fn pick_taper(preset: TaperPreset) {
  editing.change(Entry.taper.set(@survey, preset.taper))
  refusals.forget([:taper])
}

pub data Unmended { entries: List<Entry> }

// Records the entries under the typed number, or else the offered one. It fails with a Refusal, or
// just once with Unmended.
pub fn record_tree(typed: Text?) -> Number {
  begin_step()
  entries = Entry.all.filter(entry => refusals.unmended.has(entry))
  refusals.forget(entries)
  if not entries.is_empty() { fail Unmended { entries } }

  tree = tree_of(@survey, typed else "{@offered_number}")
  take_step(@book.recording(tree))
  tree.number
}

pub fn open_tree(number: Number) {
  begin_step()
  take_step(@book.opening(number))
  refusals.forget(Entry.all)
}

pub fn close_tree() {
  begin_step()
  take_step(@book.closed())
}

pub fn remove_tree(number: Number) {
  begin_step()
  take_step(@book.removing(number))
}

// This clears nothing if the tally is no longer the one that she agreed to lose.
pub fn clear_tally(agreed: Tally) {
  begin_step()
  if @tally.value == agreed { take_step(@book.cleared()) }
}

pub fn show_example(example: Example) {
  begin_step()
  take_step(@book.showing(example))
  refusals.forget([:distance, :top, :base])
}

pub fn start_over() {
  begin_step()
  take_step(@book.started_over())
  refusals.forget(Entry.all)
}

// A tab that was asleep may not have heard of another's trees yet, and would save over them.
pub fn begin_step() {
  editing.finish()
  saved_tally.read_again()
}

fn take_step(take next: Book) {
  if next == @book { return }

  // What was refused in a correction goes with it.
  if next.correction != @correction { refusals.forget(Entry.all) }
  history.record(@book)
  store(next)
}

pub fn store(next: Book) {
  saved_tally.save(next.tally)
  saved_survey.save(next.survey, next.correction)
}

// Another tab has made a change, and going back to before that would erase its work.
pub fn yield_to_other_tab() {
  editing.interrupt()
  history.clear()
}
