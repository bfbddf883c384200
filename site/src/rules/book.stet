// All that she has entered, which is what a step of Undo brings back.
import json { Json }
import ./examples { Example, first_survey }
import ./sighting { Sighting }
import ./stem { Trunk }
import ./survey { Survey }
import ./tally { Number, Tally, Tree }

// The number of the open tree, and the entries that were set aside to make room for it.
pub data Correction { number: Number, sighting: Sighting, trunk: Trunk }
pub Correction is Json

// The tally is frozen so that the steps of Undo can share it.
pub data Book { survey: Survey, correction: Correction?, tally: Frozen<Tally> }

// What one press can do to the book, apart from recording a tree, which may be refused.
pub type Step =
  | open(Number)
  | cancel
  | remove(Number)
  | clear(agreed: Frozen<Tally>)
  | show(Example)
  | start_over

pub fn Book.after(self, step: Step) -> Book {
  claim if step is :open(_) | :cancel | :show(_) | :start_over { result.tally == @tally }

  match step {
    :open(number) => @opening(number)
    :cancel => @closed()
    :remove(number) => @removing(number)

    // Nothing is cleared if the tally is no longer the one that she agreed to lose.
    :clear(agreed) => if @tally == agreed { @cleared() } else { self }
    :show(example) => @showing(example)
    :start_over => @started_over()
  }
}

// Calls off any correction.
pub fn Book.closed(self) -> Book {
  claim result.tally == @tally and result.correction is none
  claim result.survey.mill == @survey.mill and result.survey.error == @survey.error

  aside = @correction else return self
  survey = Survey { ..@survey, sighting: aside.sighting, trunk: aside.trunk }
  Book { ..self, survey, correction: none }
}

pub fn Book.opening(self, number: Number) -> Book {
  claim result.tally == @tally

  // However many trees she opens in turn, it's her own entries that come back.
  claim result.closed() == @closed()

  if @correction?.number == number { return self }
  tree = @tally.trees.first_where(it => it.number == number) else return self
  hers = @closed().survey
  Book {
    ..self,
    survey: Survey { ..hers, sighting: tree.sighting, trunk: tree.trunk },
    correction: Correction { number, sighting: hers.sighting, trunk: hers.trunk },
  }
}

// Adds the tree, in place of the open one if there is one.
pub fn Book.recording(self, tree: Tree) -> Book {
  claim if succeeds { result.correction is none }

  // A new tree takes its rot with it. After a correction, her own entries come back, rot and all.
  claim if succeeds and @correction is none {
    result.survey == Survey { ..@survey, trunk: Trunk { ..@survey.trunk, rot: 0 } }
  }

  claim if succeeds and @correction is not none { result.survey == @closed().survey }

  claim if succeeds {
    every other: Tree {
      result.tally.trees.has(other)
        == (other == tree or (@tally.trees.has(other) and @correction?.number != other.number))
    }
  }

  // A tree can always be saved under its own number, even in a full tally.
  claim if @correction?.number == tree.number and @tally.has(tree.number) { succeeds }

  others = if @correction is some(open) { @tally.without(open.number) } else { copy @tally.value }
  var next = Book { ..@closed(), tally: Frozen.of(others.adding(tree)) }
  if @correction is none { next.survey.trunk.rot = 0 }
  next
}

pub fn Book.removing(self, number: Number) -> Book {
  claim result.tally.value == @tally.without(number) and result.correction?.number != number

  rest = Book { ..self, tally: Frozen.of(@tally.without(number)) }
  if @correction?.number == number { rest.closed() } else { rest }
}

pub fn Book.cleared(self) -> Book { Book { ..@closed(), tally: Frozen.of(Tally()) } }

pub fn Book.showing(self, example: Example) -> Book {
  claim result.tally == @tally and result.correction is none

  closed = @closed()
  Book { ..closed, survey: closed.survey.sighted(example.sighting) }
}

pub fn Book.started_over(self) -> Book {
  claim result.tally == @tally and result.correction is none
  claim if not @tally.trees.is_empty() {
    result.survey.mill == @survey.mill and result.survey.error == @survey.error
  }

  var survey = first_survey
  if not @tally.trees.is_empty() { (survey.mill, survey.error) = (@survey.mill, @survey.error) }
  Book { ..self, survey, correction: none }
}
