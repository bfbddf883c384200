// A field for one of the survey's numbers.
import ../field_book
import ../rules/entries { Entry }

// A slider covers the usual values. Its field takes the unusual ones too.
pub data Slider { low: Int, high: Int, step: Int = 1 }

pub view NumberField(entry: Entry, hint: Str, slider: Slider? = none, children: view()) {
  live quantity = entry.quantity
  live number = entry.get(field_book.survey)
  live typed = field_book.typed_in(entry)
  live is_refused = @typed is some(text) and @quantity.read(text) is none

  <div class="field">
    <label for="entry-{entry.name}">{entry.label}</label>
    <div class="input">
      <input
        id="entry-{entry.name}"
        autocomplete="off"
        // A phone's keypad for decimals may have no minus sign.
        inputmode={if @quantity.low < 0 { "text" } else { "decimal" }}
        aria-invalid={@is_refused}
        aria-describedby="hint-{entry.name}"
        value={@typed else @quantity.write(@number)}
        on.input={field_book.type_in(entry, value)}
        on.blur={if @typed is not none { field_book.finish_edit() }}
        on.keydown.enter={field_book.finish_edit()}
        on.keydown.escape={if @typed is not none { field_book.cancel_edit() }}
      />
      <span>{@quantity.unit}</span>
    </div>
    <small id="hint-{entry.name}" class.danger={@is_refused}>
      if @is_refused { "Enter {@quantity.allowed()}." } else { {hint} }
    </small>
    if slider is some(range) {
      <input
        type="range"
        aria-label="{entry.label} slider"
        aria-valuetext="{@quantity.write(@number)} {@quantity.unit}"
        min={range.low}
        max={range.high}
        step={range.step}
        value={@number}
        on.input={field_book.adjust(entry.set(field_book.survey, value))}
        on.change={field_book.finish_edit()}
        // There's no change event if the thumb is let go where it began.
        on.pointerup={field_book.finish_edit()}
      />
    }
    children()
  </div>
}
