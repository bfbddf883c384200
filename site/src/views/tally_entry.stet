// The tree's number, and the button that records it in the tally.
import ../field_book
import ../rules/book { Book }
import ../rules/tally { Refusal, max_number, max_trees }
import ./answer
import ./tally_sheet { RunningTotal }

// What came of pressing the button, and the book that it's true of.
data Message { text: Text, is_refusal: Bool, book: Book }

fn explain(refusal: Refusal) -> Text {
  match refusal {
    :bad_number => "Enter a tree number from 1 to {max_number}."
    :used(number) => "Tree {number} is already in the tally."
    :no_tree(problem) => answer.explain(problem, field_book.survey.sighting.span())
    :full => "The tally is full, with {max_trees} trees."
  }
}

pub view TallyEntry() {
  // This is none while the field has the number that the page offers.
  var typed: Text? = none
  var message: Message? = none

  task drop_old_message {
    run while @message is some(said) and said.book != field_book.book

    @message = none
  }

  fn report(text: Str, is_refusal: Bool = false) {
    @message = Message { text, is_refusal, book: field_book.book }
  }

  fn type_number(text: Text?) { (@typed, @message) = (text, none) }

  fn record() {
    number = field_book.record_tree(@typed) catch refusal {
      return report("Not added. {explain(refusal)}", is_refusal: true)
    }

    type_number(none)
    report("Added tree {number} to the tally.")
  }

  <form on.submit={record()}>
    <div class="field">
      <label for="tree-number">"Tree number"</label>
      <div class="input">
        <input
          id="tree-number"
          autocomplete="off"
          inputmode="numeric"
          aria-describedby="hint-tree-number"
          value={@typed else "{field_book.offered_number}"}
          on.input={type_number(value)}
          on.keydown.escape={type_number(none)}
        />
      </div>
      <small id="hint-tree-number">"From 1 to {max_number}"</small>
    </div>
    <div class="buttons"><button class="primary">"Add to tally"</button></div>
    <p id="running-total"><RunningTotal/></p>
    <p id="tally-message" role="status" class.danger={@message?.is_refusal == true}>
      {@message?.text else ""}
    </p>
  </form>
}
