// The form for what the mill will take.
import widgets/combobox { MultiSelect, Option }
import ../field_book
import ../rules/entries { Quantity }
import ../rules/examples { usual_lengths }
import ../rules/figures { meters }
import ../rules/mill { Length, Lengths, max_lengths }
import ./fields { NumberField, Slider }

pub view MillOrder() {
  <div class="form">
    <LengthsField/>
    <NumberField
      entry={:minimum}
      hint="The mill takes nothing thinner"
      slider={Slider { low: 50, high: 500, step: 5 }}
    />
    <NumberField entry={:trim} hint="Extra length, at the wide end"/>
    <NumberField entry={:stump} hint="Left standing in the ground"/>
  </div>
}

fn option_for(length: Length) -> Option { Option { value: "{length}", label: meters(length) } }

fn choose(options: [Option]) {
  lengths = options.filter_map(option => Length.of(try option.value.to_int())).sorted()
  var next = field_book.survey
  next.mill.lengths = Lengths.of(lengths) else return
  field_book.change(next)
}

// What's typed is offered as an option. MultiSelect's own custom entries end at a comma, so they
// would take "4,5" for two lengths.
fn offered(typed: Str) -> List<Length> {
  if typed.is_blank() { return usual_lengths }
  length = Quantity.length.read(typed) else return []
  [length]
}

fn why_not(typed: Str, lengths: [Length]) -> Text? {
  if typed.is_blank() { return none }
  if lengths.size == max_lengths { return "Remove a length first. There can be {max_lengths}." }
  length = Quantity.length.read(typed) else return "Enter {Quantity.length.allowed()}."
  if lengths.has(length) { "That's already listed." } else { none }
}

view LengthsField() {
  var typed = ""

  // A saved survey that was edited by hand may repeat a length.
  live lengths = Set.of(field_book.survey.mill.lengths).keys()
  live is_full = @lengths.size == max_lengths
  live refusal = why_not(@typed, @lengths)

  <div class="field wide">
    <label for="lengths">"Log lengths"</label>
    <small id="hint-lengths" class.danger={@refusal is not none}>
      {@refusal else "Pick one, or type it in meters and press Enter"}
    </small>
    <MultiSelect
      id="lengths"
      placeholder="Add…"
      aria-describedby="hint-lengths"
      chosen={@lengths.map(option_for)}
      options={if @is_full { [] } else { offered(@typed).map(option_for) }}
      no_options=""
      on.search={@typed = value}
      on.change={choose(value)}
    />
  </div>
}
