// The tally's figures, which are worked out in the background if that would hold up the page.
import worker
import ../rules/stand { CutStand, Stand }
import ../rules/totals { totals_of }
import ./field_book

// This many take about as long as the nine cases do.
const most_cut_at_once = 3

// Each is a value of its own, so that an edit to the entered tree doesn't reach the tally.
live mill = field_book.survey.mill
live error = field_book.survey.error
live wanted = Stand { trees: field_book.tally.trees, mill: @mill, error: @error }

// This may be out of date. It's never shown, and only saves cutting a tree again.
var latest: CutStand? = none

// These are none while the tally lags.
pub live cut: CutStand? = if @wanted.count_uncut(@latest) <= most_cut_at_once {
  @wanted.cut(@latest)
} else {
  none
}

pub live totals = @cut.map(totals_of)

task catch_up {
  restart on @wanted

  if @cut is none {
    await sleep(100ms)
    (asked, earlier) = (copy @wanted, copy @latest)

    // With no signal in the forest, the worker's script may never load.
    @latest = await worker.run(() => asked.cut(earlier)) else asked.cut(earlier)
  } else {
    @latest = @cut
  }
}
