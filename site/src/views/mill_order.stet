// The form for what the mill will take.
import browser
import widgets/combobox { MultiSelect, Option }
import widgets/toasts
import ../rules/entries { Quantity }
import ../rules/examples { usual_lengths }
import ../rules/figures { meters }
import ../rules/mill { Length, Lengths, max_lengths }
import ../state/editing
import ../state/field_book
import ./fields { NumberField, Slider }

pub view MillOrder() {
  <div class="form">
    <LengthsField/>
    <NumberField
      entry={:minimum}
      hint="The mill takes nothing thinner"
      slider={Slider { low: 50, high: 500, step: 5 }}
    />
    <NumberField entry={:trim} hint="Extra length, at the wide end"/>
    <NumberField entry={:stump} hint="Left standing in the ground"/>
  </div>
}

fn option_for(length: Length) -> Option { Option { value: "{length}", label: meters(length) } }

fn length_of(option: Option) -> Length? { Length.of(try option.value.to_int()) }

fn choose(lengths: [Length]) {
  var next = field_book.survey
  next.mill.lengths = Lengths.of(lengths.sorted()) else return
  editing.change(next)
}

// What's typed is offered as an option. MultiSelect's own custom entries end at a comma, so they
// would take "4,5" for two lengths.
fn offered(typed: Str) -> List<Length> {
  if typed.is_blank() { return usual_lengths }
  length = Quantity.length.read(typed) else return []
  [length]
}

// What would come of adding the text that's in the field.
type Typed = blank | listed | refused(why: Text) | new(Length)

fn judge(text: Str, lengths: [Length]) -> Typed {
  if text.is_blank() { return :blank }
  length = Quantity.length.read(text)
  if length is some(number) and lengths.has(number) { return :listed }
  if lengths.size == max_lengths {
    return :refused("Remove a length first. There can be {max_lengths}.")
  }

  :new(length else return :refused("Enter {Quantity.length.allowed()}."))
}

// She's still in the field if the focus only went to a length's ×, or if the whole window lost it.
fn has_left(focus_out: EventHandle) -> Bool {
  event = browser.event_of(focus_out)?.as<FocusEvent>() else panic("that's no focus event")
  field = event.current_target?.as<Node>() else panic("the event has no element")
  not field.contains(event.related_target?.as<Node>())
    and not field.contains(document.active_element)
}

view LengthsField() {
  var text = ""

  // MultiSelect keeps its own text, and only a new key empties it.
  var times_cleared = 0

  live lengths = field_book.survey.mill.distinct_lengths()
  live is_full = @lengths.size == max_lengths
  live typed = judge(@text, @lengths)

  fn clear() {
    @text = ""
    @times_cleared += 1
  }

  fn leave() {
    match @typed {
      :new(length) => choose(@lengths + [length])
      :refused(why) => toasts.show("Log lengths weren't changed. {why}", kind: :warning)
      :blank | :listed => {}
    }

    clear()
  }

  fn call_off() {
    clear()
    Window.focus("lengths")
  }

  <div class="field wide" on.focusout={if @text != "" and has_left(event.handle) { leave() }}>
    <label for="lengths">"Log lengths"</label>
    <small id="hint-lengths" class.danger={@typed is :listed | :refused(_)}>
      match @typed {
        :blank | :new(_) => "Pick one, or type meters and press Enter or move on"
        :listed => "That's already listed."
        :refused(why) => "{why}"
      }
    </small>
    <MultiSelect
      key={@times_cleared}
      id="lengths"
      placeholder="Add…"
      aria-describedby="hint-lengths"
      chosen={@lengths.map(option_for)}
      options={if @is_full { [] } else { offered(@text).map(option_for) }}
      no_options=""
      on.search={@text = value}
      on.change={choose(value.filter_map(length_of))}
      on.keydown.escape={if @text != "" { call_off() }}
    />
  </div>
}
