// The survey as it's saved in the browser, and the example that stands in if that can't be read.
import format { Flat }
import json { Json }
import storage
import ../rules/book { Correction }
import ../rules/examples
import ../rules/survey { Survey }
import ./field_book

const saved_as = "survey"

// With no tree open, this is written just as a Survey is.
data SavedSurvey { survey: Flat<Survey>, correction: Correction? }
SavedSurvey is Json

const first_visit = SavedSurvey { survey: Flat(examples.first_survey), correction: none }

live slot = storage.slot(saved_as, first_visit, on.outside_change: field_book.yield_to_other_tab())

pub live is_unreadable = @slot.is_unreadable

var opened_on_unread = @slot.is_unreadable

// Whether the first example stands in for a saved survey that can't be read. The slot keeps its
// last good value, which is right for a tab that was showing her tree when the text was damaged. In
// a tab that opened on that text, it may be left from an edit that another tab called off.
pub live is_stand_in = @slot.is_unreadable
  and (@slot.value == first_visit or (@opened_on_unread and not @slot.has_failed))

live entered = if @is_stand_in { first_visit } else { @slot.value }

pub live survey = @entered.survey.value
pub live correction = @entered.correction

// Nothing is written if nothing has changed, so a text that can't be read stays.
pub fn save(take next: Survey, open: Correction?) {
  whole = SavedSurvey { survey: Flat(next), correction: open }
  if whole != @entered { @slot.set(whole) }
}

pub fn text() -> Text? { Storage.get(:local, saved_as) }

// Puts back a text that can't be read, so that the example stands in for it again.
pub fn put_back(unread: Str) {
  _ = Storage.set(:local, saved_as, unread)
  @slot.read_again()
}
