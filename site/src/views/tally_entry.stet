// The tree's number, and the buttons that record it in the tally.
import ../rules/book { Book }
import ../rules/entries { Entry }
import ../rules/tally { Refusal, max_number, max_trees }
import ../state/field_book
import ../state/refusals { Unmended }
import ./answer
import ./tally_sheet { RunningTotal }

// What came of pressing the button, and the book that it's true of.
data Message { text: Text, is_refusal: Bool, book: Book }

fn explain(refusal: Refusal) -> Text {
  match refusal {
    :bad_number => "Enter a tree number from 1 to {max_number}."
    :used(number) => "Tree {number} is already in the tally."
    :no_tree(problem) => answer.explain(problem, field_book.survey.sighting.span())
    :full => "The tally is full, with {max_trees} trees."
  }
}

fn explain_unmended(entry: Entry) -> Text {
  (number, unit) = (entry.quantity.write(entry.get(field_book.survey)), entry.quantity.unit)
  space = if unit == "°" or unit == "%" { "" } else { " " }
  "{entry.label} was refused, and is still {number}{space}{unit}."
}

pub view CorrectionNotice() {
  if field_book.correction is some(open) {
    <p class="alert primary" id="correcting" tabindex="-1">
      "You're correcting tree {open.number}. The tally changes only when you press “Save tree”."
    </p>
  }
}

pub view TallyEntry() {
  live open = field_book.correction?.number

  // Each of these is none until she types over the number that the page offers.
  var typed_for_new: Text? = none
  var typed_for_open: Text? = none
  live typed = if @open is none { @typed_for_new } else { @typed_for_open }

  var message: Message? = none

  task drop_old_number {
    restart on @open

    @typed_for_open = none
  }

  task drop_old_message {
    run while @message is some(said) and said.book != field_book.book

    @message = none
  }

  fn report(text: Str, is_refusal: Bool = false) {
    @message = Message { text, is_refusal, book: field_book.book }
  }

  fn type_number(text: Text?) {
    if @open is none { @typed_for_new = text } else { @typed_for_open = text }
    @message = none
  }

  fn record() {
    is_new = @open is none
    number = field_book.record_tree(@typed) catch failure {
      (verb, done) = if is_new { ("add", "added") } else { ("save", "saved") }
      why = match failure {
        Refusal(refusal) => explain(refusal)
        Unmended(stop) =>
          stop.entries.map(explain_unmended).join(" ") + " Press again to {verb} the tree as shown."
      }

      return report("Not {done}. {why}", is_refusal: true)
    }

    if is_new { @typed_for_new = none }
    report(if is_new { "Added tree {number} to the tally." } else { "Saved tree {number}." })
  }

  <form on.submit={record()}>
    <div class="field">
      <label for="tree-number">"Tree number"</label>
      <div class="input">
        <input
          id="tree-number"
          autocomplete="off"
          inputmode="numeric"
          aria-describedby="hint-tree-number"
          value={@typed else "{field_book.offered_number}"}
          on.input={type_number(value)}
          on.keydown.escape={type_number(none)}
        />
      </div>
      <small id="hint-tree-number">"From 1 to {max_number}"</small>
    </div>
    // This takes the focus when "Cancel" goes.
    <div class="buttons" tabindex="-1">
      <button class="primary">
        if @open is none { "Add to tally" } else { "Save tree" }
      </button>
      if @open is not none {
        <button type="button" on.click={field_book.take_step(:cancel)}>"Cancel"</button>
      }
    </div>
    <p id="running-total"><RunningTotal/></p>
    <p id="tally-message" role="status" class.danger={@message?.is_refusal == true}>
      {@message?.text else ""}
    </p>
  </form>
}
