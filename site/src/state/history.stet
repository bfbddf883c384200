// Undo and Redo, which last until the page is reloaded or another tab makes a change.
import extra/undo
import ../rules/book { Book }
import ./editing
import ./field_book

var steps = undo.History<Book>.new()

// An edit that's under way will be a step as soon as either button is pressed.
pub live can_undo = editing.is_mid_change or @steps.can_undo()
pub live can_redo = not editing.is_mid_change and @steps.can_redo()

pub fn record(take before: Book) { @steps.record(before) }

pub fn clear() { @steps.clear() }

pub fn step_back() {
  field_book.begin_step()
  var shown = copy field_book.book
  if @steps.undo(edit shown) { field_book.store(shown) }
}

pub fn step_forward() {
  field_book.begin_step()
  var shown = copy field_book.book
  if @steps.redo(edit shown) { field_book.store(shown) }
}
