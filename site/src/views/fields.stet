// A field for one of the survey's numbers.
import ../drawing/shapes { Point }
import ../presses
import ../rules/entries { Entry }
import ../state/editing
import ../state/field_book

// A slider covers the usual values. Its field takes the unusual ones too.
pub data Slider { low: Int, high: Int, step: Int = 1 }

pub view NumberField(entry: Entry, hint: Str, slider: Slider? = none, children: view()) {
  live quantity = entry.quantity
  live number = entry.get(field_book.survey)
  live typed = editing.typed_in(entry)
  live is_refused = editing.mistyped == entry

  <div class="field">
    <label for="entry-{entry.name}">{entry.label}</label>
    <div class="input">
      <input
        id="entry-{entry.name}"
        autocomplete="off"
        // A phone's keypad for decimals may have no minus sign.
        inputmode={if @quantity.low < 0 { "text" } else { "decimal" }}
        aria-invalid={@is_refused}
        aria-describedby="hint-{entry.name}"
        value={@typed else @quantity.write(@number)}
        on.input={editing.type_in(entry, value)}
        on.blur={if @typed is not none { editing.finish() }}
        on.keydown.enter={editing.finish()}
        on.keydown.escape={if @typed is not none { editing.cancel() }}
      />
      <span>{@quantity.unit}</span>
    </div>
    <small id="hint-{entry.name}" class.danger={@is_refused}>
      if @is_refused { "Enter {@quantity.allowed()}." } else { {hint} }
    </small>
    if slider is some(range) { <EntrySlider entry={entry} range={range}/> }
    children()
  </div>
}

// A finger on a slider is undecided until it has moved this many pixels.
const deciding_move = 10.0

// The browser moves the thumb as soon as a finger lands, before it knows whether she means to
// scroll. So the value waits, as `held`, until the finger goes sideways or lifts.
type Finger = away | undecided(from: Point, held: Int?) | sliding | scrolling

view EntrySlider(entry: Entry, range: Slider) {
  live number = entry.get(field_book.survey)
  var finger = Finger.away

  fn slide_to(value: Int) {
    // A finger moves the thumb even if its press was dropped.
    if presses.is_dropping { return }
    match @finger {
      :away | :sliding => editing.adjust(entry.set(field_book.survey, value))
      :undecided(from, _) => @finger = :undecided(from, value)
      :scrolling => {}
    }
  }

  fn start_sliding(held: Int?) {
    editing.finish()
    @finger = :sliding
    if held is some(value) { slide_to(value) }
  }

  fn press(event: PointerEvent) {
    @finger = if event.touch or event.pen { :undecided(point_of(event), none) } else { :away }
  }

  fn follow(event: PointerEvent) {
    :undecided(from, held) = @finger else return
    to = point_of(event)
    (across, along) = ((to.x - from.x).abs(), (to.y - from.y).abs())
    if max(across, along) < deciding_move { return }
    if across > along { start_sliding(held) } else { @finger = :scrolling }
  }

  fn lift() {
    if @finger is :undecided(_, held) { start_sliding(held) }
    @finger = :away
    editing.finish()
  }

  // The browser has taken the finger, to scroll or zoom.
  fn call_off() {
    if @finger is :sliding { editing.cancel() }
    @finger = :scrolling
  }

  <input
    type="range"
    aria-label="{entry.label} slider"
    aria-valuetext="{entry.quantity.write(@number)} {entry.quantity.unit}"
    min={range.low}
    max={range.high}
    step={range.step}
    value={@number}
    on.input={slide_to(value)}
    on.change={editing.finish()}
    on.pointerdown={press(event)}
    on.pointermove={follow(event)}
    // There's no change event if the thumb is let go where it began.
    on.pointerup={lift()}
    on.pointercancel={call_off()}
    on.touchend={@finger = :away}
    on.touchcancel={@finger = :away}
    on.keydown={@finger = :away}
  />
}

fn point_of(event: PointerEvent) -> Point { Point { x: event.client_x, y: event.client_y } }
