// The survey that's on the page, which is saved in the browser.
//
// An edit, such as typing a number or moving a slider, shows as a draft until it's over. Then it's
// either kept or dropped as a whole.
import storage
import extra/undo
import widgets/toasts
import ./rules/entries { Entry }
import ./rules/examples
import ./rules/misreading
import ./rules/spread { spread_of }
import ./rules/survey { Survey }

live saved = storage.slot("survey", examples.first_survey, on.outside_change: forget_edits())

var history = undo.History<Survey>.new()
var draft: Survey? = none

// The field that's being typed in, and its text, which may not be a number yet.
var typing: (Entry, Text)? = none

pub live survey = @draft else @saved.value
pub live outcome = @survey.appraise()
pub live appraisal = @outcome.appraisal()
pub live cases = misreading.cases(@survey)
pub live spread = spread_of(@survey)

live has_unkept_change = @survey != @saved.value
pub live can_undo = @has_unkept_change or @history.can_undo()
pub live can_redo = not @has_unkept_change and @history.can_redo()

pub fn typed_in(entry: Entry) -> Text? {
  (field, text) = try @typing
  if field == entry { text } else { none }
}

pub fn type_in(entry: Entry, text: Str) {
  @typing = (entry, text)

  // On the way to a refused "250" came a good "25", which mustn't be left standing.
  @draft = entry.quantity.read(text).map(number => entry.set(@saved.value, number))
}

pub fn preview(take next: Survey) {
  @typing = none
  @draft = next
}

pub fn drop_draft() { (@draft, @typing) = (none, none) }

pub fn keep_draft() {
  if @typing is some((entry, _)) and @draft is none { explain_refusal(entry) }
  if @draft is some(next) and next != @saved.value {
    @history.record(@saved.value)
    @saved.set(next)
  }

  drop_draft()
}

pub fn change(take next: Survey) {
  preview(next)
  keep_draft()
}

pub fn step_back() {
  keep_draft()
  var shown = copy @saved.value
  if @history.undo(edit shown) { @saved.set(shown) }
}

pub fn step_forward() {
  keep_draft()
  var shown = copy @saved.value
  if @history.redo(edit shown) { @saved.set(shown) }
}

// Another tab has changed the survey, and a draft or an Undo from before that would erase its work.
fn forget_edits() {
  drop_draft()
  @history.clear()
}

fn explain_refusal(entry: Entry) {
  toasts.show("{entry.label} wasn't changed. Enter {entry.quantity.allowed()}.", kind: :warning)
}
