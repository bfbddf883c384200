// The edit that's under way, such as a number that's being typed or a drag.
//
// The page shows only what's saved, so each key and each move of a slider is saved as it's made. A
// whole edit is still one step to undo or to call off.
import ../rules/book { Book }
import ../rules/entries { Entry }
import ../rules/survey { Survey }
import ./field_book
import ./history
import ./refusals
import ./saved_survey

// The survey as it was when the edit began.
var before_edit: Survey? = none

// The saved text at that time, if it couldn't be read.
var unread_before_edit: Text? = none

// `number` is none if the text would be refused.
data Typing { entry: Entry, text: Text, number: Int? }

var typing: Typing? = none

// The field that's being typed in is one of these, by whether its text would be refused.
pub live mistyped: Entry? = if @typing?.number is none { @typing?.entry } else { none }
live well_typed: Entry? = if @mistyped is none { @typing?.entry } else { none }

pub live is_mid_change = @before_edit is some(before) and before != field_book.survey
pub live is_replacing_stand_in = @unread_before_edit is not none

pub fn typed_in(entry: Entry) -> Text? {
  if @typing?.entry == entry { @typing?.text } else { none }
}

pub fn type_in(entry: Entry, text: Str) {
  if typed_in(entry) is none { finish() }
  number = entry.quantity.read(text)
  @typing = Typing { entry, text, number }

  // On the way to a refused "250" came a good "25", which mustn't be left standing.
  before = copy (@before_edit else field_book.survey)
  save(number.map(good => entry.set(before, good)) else before)
}

// One move of a slider or a drag.
pub fn adjust(take next: Survey) {
  if @typing is not none { finish() }
  save(next)
}

// A whole edit at once.
pub fn change(take next: Survey) {
  finish()
  save(next)
  finish()
}

// Gives an entry a number at one press, just as if she had typed it.
pub fn fill_in(entry: Entry, number: Int) {
  finish()
  type_in(entry, entry.quantity.write(number))
  finish()
}

fn save(take next: Survey) {
  if @before_edit is none {
    @before_edit = field_book.survey
    @unread_before_edit = if saved_survey.is_stand_in { saved_survey.text() } else { none }
  }

  if next == field_book.survey { return }
  saved_survey.save(next, field_book.correction)

  // An edit that comes to nothing mustn't leave the example saved as if it were hers.
  if next == @before_edit and @unread_before_edit is some(text) { saved_survey.put_back(text) }
}

pub fn finish() {
  if @mistyped is some(entry) { refusals.refuse(entry) }
  if @before_edit is some(before) {
    refusals.after_edit(before, field_book.survey, @well_typed)
    if @is_mid_change { history.record(Book { ..field_book.book, survey: before }) }
  }

  end()
}

pub fn cancel() {
  if @before_edit is some(before) { save(before) }
  end()
}

// Another tab's change has ended the edit. What's saved stays, and makes no step to undo.
pub fn interrupt() {
  if @mistyped is some(entry) { refusals.refuse(entry) }
  end()
}

fn end() {
  (@before_edit, @unread_before_edit, @typing) = (none, none, none)
}
