// The survey that's on the page and the tally, which are saved in the browser.
//
// The page shows only what's saved, so each key and each move of a slider is saved as it's made. A
// whole edit, such as typing a number, is still one step to undo or to call off.
import extra/undo
import widgets/toasts
import ../rules/book { Book }
import ../rules/entries { Entry }
import ../rules/examples { Example, TaperPreset }
import ../rules/survey { Survey }
import ../rules/tally { Number, Tally, tree_of }
import ./saved_survey
import ./saved_tally

var history = undo.History<Book>.new()

// The survey as it was when the edit that's under way began.
var before_edit: Survey? = none

// The saved text at that time, if it couldn't be read.
var unread_before_edit: Text? = none

// The field that's being typed in, and its text, which may not be a number yet.
var typing: (Entry, Text)? = none

// That field, if its text would be refused.
live mistyped: Entry? = if @typing is some((entry, text)) and entry.quantity.read(text) is none {
  entry
} else {
  none
}

// The tree's entries that were refused, and have had no good value since.
var unmended = Set<Entry>()

pub live has_refusal = not @unmended.is_empty() or @mistyped?.is_of_tree() == true

pub live is_replacing_stand_in = @unread_before_edit is not none

pub live survey = saved_survey.survey
pub live correction = saved_survey.correction
pub live tally = saved_tally.tally
pub live book = Book { survey: @survey, correction: @correction, tally: @tally }
pub live offered_number = @correction?.number else @tally.next_number()

live is_mid_change = @before_edit is some(before) and before != @survey
pub live can_undo = @is_mid_change or @history.can_undo()
pub live can_redo = not @is_mid_change and @history.can_redo()

pub fn typed_in(entry: Entry) -> Text? {
  (field, text) = try @typing
  if field == entry { text } else { none }
}

pub fn type_in(entry: Entry, text: Str) {
  if typed_in(entry) is none { finish_edit() }
  @typing = (entry, text)

  // On the way to a refused "250" came a good "25", which mustn't be left standing.
  before = copy (@before_edit else @survey)
  save(entry.quantity.read(text).map(number => entry.set(before, number)) else before)
}

// One move of a slider or a drag.
pub fn adjust(take next: Survey) {
  if @typing is not none { finish_edit() }
  save(next)
}

fn save(take next: Survey) {
  if @before_edit is none {
    @before_edit = @survey
    @unread_before_edit = if saved_survey.is_stand_in { saved_survey.text() } else { none }
  }

  if next == @survey { return }
  saved_survey.save(next, @correction)

  // An edit that comes to nothing mustn't leave the example saved as if it were hers.
  if next == @before_edit and @unread_before_edit is some(text) { saved_survey.put_back(text) }
}

pub fn cancel_edit() {
  if @before_edit is some(before) { save(before) }
  end_edit()
}

pub fn finish_edit() {
  if @mistyped is some(entry) {
    refuse(entry)
  } else if @typing is some((entry, _)) {
    forget_refusals([entry])
  }

  if @before_edit is some(before) and before != @survey {
    forget_refusals(Entry.all.filter(entry => entry.get(before) != entry.get(@survey)))
    @history.record(Book { ..@book, survey: before })
  }

  end_edit()
}

fn end_edit() {
  (@before_edit, @unread_before_edit, @typing) = (none, none, none)
}

pub fn change(take next: Survey) {
  finish_edit()
  save(next)
  finish_edit()
}

pub fn pick_taper(preset: TaperPreset) {
  change(Entry.taper.set(@survey, preset.taper))
  forget_refusals([:taper])
}

pub data Unmended { entries: List<Entry> }

// Records the entries under the typed number, or else the offered one. It fails with a Refusal, or
// just once with Unmended.
pub fn record_tree(typed: Text?) -> Number {
  begin_step()
  entries = Entry.all.filter(entry => @unmended.has(entry))
  forget_refusals(entries)
  if not entries.is_empty() { fail Unmended { entries } }

  tree = tree_of(@survey, typed else "{@offered_number}")
  take_step(@book.recording(tree))
  tree.number
}

pub fn open_tree(number: Number) {
  begin_step()
  take_step(@book.opening(number))
  forget_refusals(Entry.all)
}

pub fn close_tree() {
  begin_step()
  take_step(@book.closed())
}

pub fn remove_tree(number: Number) {
  begin_step()
  take_step(@book.removing(number))
}

// This clears nothing if the tally is no longer the one that she agreed to lose.
pub fn clear_tally(agreed: Tally) {
  begin_step()
  if @tally.value == agreed { take_step(@book.cleared()) }
}

pub fn show_example(example: Example) {
  begin_step()
  take_step(@book.showing(example))
  forget_refusals([:distance, :top, :base])
}

pub fn start_over() {
  begin_step()
  take_step(@book.started_over())
  forget_refusals(Entry.all)
}

// A tab that was asleep may not have heard of another's trees yet, and would save over them.
pub fn begin_step() {
  finish_edit()
  saved_tally.read_again()
}

fn take_step(take next: Book) {
  if next == @book { return }

  // What was refused in a correction goes with it.
  if next.correction != @correction { forget_refusals(Entry.all) }
  @history.record(@book)
  store(next)
}

fn store(next: Book) {
  saved_tally.save(next.tally)
  saved_survey.save(next.survey, next.correction)
}

pub fn step_back() {
  begin_step()
  var shown = copy @book
  if @history.undo(edit shown) { store(shown) }
}

pub fn step_forward() {
  begin_step()
  var shown = copy @book
  if @history.redo(edit shown) { store(shown) }
}

// Another tab has made a change, and going back to before that would erase its work.
pub fn yield_to_other_tab() {
  if @mistyped is some(entry) { refuse(entry) }
  end_edit()
  @history.clear()
}

fn forget_refusals(entries: [Entry]) {
  for entry in entries { _ = @unmended.swap_remove(entry) }
}

fn refuse(entry: Entry) {
  if entry.is_of_tree() { @unmended.add(entry) }
  toasts.show("{entry.label} wasn't changed. Enter {entry.quantity.allowed()}.", kind: :warning)
}
