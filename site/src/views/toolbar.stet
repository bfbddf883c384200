// The examples, and the buttons that take an edit back.
import icons { Icon }
import ../presses
import ../rules/examples { Example }
import ../state/field_book
import ../state/history

pub view Toolbar() {
  <div class="toolbar">
    <span class="muted">"Examples"</span>
    <div class="segmented" role="group" aria-label="Example sightings">
      for example in Example.all {
        <button
          aria-pressed={example.sighting == field_book.survey.sighting}
          on.click={field_book.take_step(:show(example))}
        >
          {example.label}
        </button>
      }
    </div>
    <div class="history">
      <button
        class="ghost"
        data-presses={presses.Kind.undo_or_redo.name}
        disabled={not history.can_undo}
        on.click={history.step_back()}
      >
        <Icon name={icons.undo_2}/>"Undo"
      </button>
      <button
        class="ghost"
        data-presses={presses.Kind.undo_or_redo.name}
        disabled={not history.can_redo}
        on.click={history.step_forward()}
      >
        <Icon name={icons.redo_2}/>"Redo"
      </button>
      <button
        class="ghost"
        disabled={not field_book.can_start_over}
        on.click={field_book.take_step(:start_over)}
      >
        "Start over"
      </button>
    </div>
  </div>
}
