// The survey that's on the page, which is saved in the browser.
//
// An edit, such as typing a number or moving a slider, shows as a draft until it's over. Then it's
// either kept or dropped as a whole.
import storage
import widgets/toasts
import ./rules/entries { Entry }
import ./rules/examples
import ./rules/misreading
import ./rules/survey { Survey }

live saved = storage.slot("survey", examples.first_survey, on.outside_change: drop_draft())

var draft: Survey? = none

// The field that's being typed in, and its text, which may not be a number yet.
var typing: (Entry, Text)? = none

pub live survey = @draft else @saved.value
pub live outcome = @survey.appraise()
pub live appraisal = @outcome.appraisal()
pub live cases = misreading.cases(@survey)
pub live spread = misreading.spread(@cases)

pub fn typed_in(entry: Entry) -> Text? {
  (field, text) = try @typing
  if field == entry { text } else { none }
}

pub fn type_in(entry: Entry, text: Str) {
  @typing = (entry, text)

  // On the way to a refused "250" came a good "25", which mustn't be left standing.
  @draft = entry.quantity.read(text).map(number => entry.set(@saved.value, number))
}

pub fn preview(take next: Survey) {
  @typing = none
  @draft = next
}

pub fn drop_draft() { (@draft, @typing) = (none, none) }

pub fn keep_draft() {
  if @typing is some((entry, _)) and @draft is none { explain_refusal(entry) }
  if @draft is some(next) { @saved.set(next) }
  drop_draft()
}

pub fn change(take next: Survey) {
  preview(next)
  keep_draft()
}

fn explain_refusal(entry: Entry) {
  toasts.show("{entry.label} wasn't changed. Enter {entry.quantity.allowed()}.", kind: :warning)
}
