// The field book, which is all that she has entered, and the steps that change it at one press.
import ../rules/book { Book, Step }
import ../rules/tally { Number, tree_of }
import ./editing
import ./history
import ./refusals
import ./saved_survey
import ./saved_tally

pub live survey = saved_survey.survey
pub live correction = saved_survey.correction
pub live tally = saved_tally.tally
pub live book = Book { survey: @survey, correction: @correction, tally: @tally }
pub live offered_number = @correction?.number else @tally.next_number()

// "Start over" also forgets refusals, so it may have work to do in a book that wouldn't change.
pub live can_start_over =
  @book != @book.started_over() or refusals.is_any or editing.mistyped?.is_of_tree() == true

pub fn take_step(step: Step) {
  begin_step()
  next = @book.after(step)
  refusals.after_step(step, next.correction != @correction)
  finish_step(next)
}

// Records the entries under the typed number, or else the offered one. It fails with a Refusal, or
// just once with Unmended.
pub fn record_tree(typed: Text?) -> Number {
  begin_step()
  refusals.stop_once()
  tree = tree_of(@survey, typed else "{@offered_number}")
  finish_step(@book.recording(tree))
  tree.number
}

// A tab that was asleep may not have heard of another's trees yet, and would save over them.
pub fn begin_step() {
  editing.finish()
  saved_tally.read_again()
}

fn finish_step(take next: Book) {
  if next == @book { return }
  history.record(@book)
  store(next)
}

pub fn store(next: Book) {
  saved_tally.save(next.tally)
  saved_survey.save(next.survey, next.correction)
}

// Another tab has made a change, and going back to before that would erase its work.
pub fn yield_to_other_tab() {
  editing.interrupt()
  history.clear()
}
