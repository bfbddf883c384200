// The form for what the surveyor measures at the tree.
import ../rules/examples { TaperPreset }
import ../rules/figures
import ../rules/sighting { Sighting, Tape }
import ../state/editing
import ../state/field_book
import ../state/tree_figures
import ./fields { NumberField, Slider }
import ./tally_entry { TallyEntry }

table describe_tape(tape: Tape) -> Str {
  :level => "On the level"
  :slope => "Along the slope"
}

table explain_tape(tape: Tape) -> Str {
  :level => "From your eye, level to the trunk"
  :slope => "From your eye, straight to the base"
}

fn describe_angle(angle: Int) -> Str {
  if angle > 0 { return "Above eye level (minus is below)" }
  if angle < 0 { "Below eye level" } else { "At eye level" }
}

fn choose_tape(tape: Tape) {
  sighting = Sighting { ..field_book.survey.sighting, tape }
  editing.change(field_book.survey.sighted(sighting))
}

pub view Readings() {
  live sighting = field_book.survey.sighting
  live trunk = field_book.survey.trunk

  <div class="form">
    <NumberField
      entry={:distance}
      hint={explain_tape(@sighting.tape)}
      slider={Slider { low: 300, high: 6000, step: 10 }}
    >
      <div class="segmented" role="group" aria-label="How the distance was taken">
        for tape in Tape.all {
          <button class="small" aria-pressed={tape == @sighting.tape} on.click={choose_tape(tape)}>
            {describe_tape(tape)}
          </button>
        }
      </div>
    </NumberField>
    <NumberField
      entry={:top}
      hint={describe_angle(@sighting.top)}
      slider={Slider { low: -200, high: 800 }}
    />
    <NumberField
      entry={:base}
      hint={describe_angle(@sighting.base)}
      slider={Slider { low: -450, high: 450 }}
    />
    <NumberField
      entry={:girth}
      hint="{figures.across(@trunk.chest_diameter())} across, 1.3 m up"
      slider={Slider { low: 300, high: 4000, step: 10 }}
    />
    <NumberField entry={:taper} hint="Diameter lost in each meter">
      <div class="segmented" role="group" aria-label="Usual tapers">
        for preset in TaperPreset.all {
          <button
            class="small"
            aria-pressed={preset.taper == @trunk.taper}
            on.click={editing.fill_in(:taper, preset.taper)}
          >
            {preset.label}
          </button>
        }
      </div>
    </NumberField>
    <NumberField entry={:crown} hint="Top part that narrows to a point"/>
    <NumberField entry={:rot} hint="How far up the wood is bad"/>
    // This comes after the sliders, so that none moves under the pointer when it appears.
    if tree_figures.appraisal?.tree.runs_out_at() is some(at) {
      <p class="alert warning" role="alert">
        "At this taper the trunk narrows to nothing {figures.meters(at)} up, short of the top. Check the taper and the girth."
      </p>
    }
    <TallyEntry/>
  </div>
}
