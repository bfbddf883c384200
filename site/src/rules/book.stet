// All that she has entered, which is what a step of Undo brings back.
import ./examples { first_survey }
import ./survey { Survey }
import ./tally { Tally, Tree }

// The tally is frozen so that the steps of Undo can share it.
pub data Book { survey: Survey, tally: Frozen<Tally> }

pub fn Book.adding(self, tree: Tree) -> Book {
  claim if succeeds {
    result.survey == @survey and result.tally.value == @tally.adding(tree)
  }

  Book { ..self, tally: Frozen.of(@tally.adding(tree)) }
}

pub fn Book.removing(self, number: Int) -> Book {
  claim result.tally.value == @tally.without(number)

  Book { ..self, tally: Frozen.of(@tally.without(number)) }
}

pub fn Book.cleared(self) -> Book { Book { ..self, tally: Frozen.of(Tally()) } }

pub fn Book.started_over(self) -> Book {
  claim result.tally == @tally
  claim if not @tally.trees.is_empty() {
    result.survey.mill == @survey.mill and result.survey.error == @survey.error
  }

  if @tally.trees.is_empty() { return Book { ..self, survey: first_survey } }
  Book { ..self, survey: Survey { ..first_survey, mill: @survey.mill, error: @survey.error } }
}
