// The figures of the tree that's entered. A slow range of logs is finished in the background.
import worker
import ../rules/misreading
import ../rules/spread { Spread, spread_of }
import ../rules/survey { Survey }
import ./field_book

pub live outcome = field_book.survey.appraise()
pub live appraisal = @outcome.appraisal()
pub live cases = misreading.cases(field_book.survey)

live quick_spread = spread_of(field_book.survey, search: :quick)

// What the latest patient search found, and the survey that it's true of.
var searched: (Survey, Spread?)? = none

pub live spread = if @searched is some((of, found)) and of == field_book.survey {
  found
} else {
  @quick_spread
}

// A range of logs that's too slow to work out at each move of a slider is found once she pauses.
task search_patiently {
  run while @quick_spread?.logs.is_exact == false
  restart on field_book.survey

  await sleep(300ms)
  asked = copy field_book.survey
  found = await worker.run(() => (asked, spread_of(asked, search: :patient))) else return
  @searched = found
}
