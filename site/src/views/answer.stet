// The main figures, or the reason that there are none.
import ../rules/figures { cubic_meters, decimal, degrees, meters }
import ../rules/sighting { Problem, Sighting }
import ../rules/spread { Range }
import ../rules/survey { Appraisal }
import ../state/editing
import ../state/field_book
import ../state/tree_figures

pub view Answer() {
  <div class="answer">
    match tree_figures.outcome {
      :measured(appraisal) => <Figures appraisal={appraisal}/>
      :refused(problem) => <NoTree problem={problem}/>
    }
  </div>
}

view Figures(appraisal: Appraisal) {
  live plan = appraisal.plan
  live logs = tree_figures.spread?.logs

  <dl>
    <div>
      <dt>"Height"</dt>
      <dd id="height">{meters(@plan.height)}</dd>
      <Doubt range={tree_figures.spread?.height} places={2}/>
    </div>
    <div>
      <dt>"Usable volume"</dt>
      <dd id="volume">{cubic_meters(@plan.volume())}</dd>
      <Doubt range={tree_figures.spread?.volume} places={3}/>
    </div>
    <div>
      <dt>"Whole logs"</dt>
      <dd id="log-count">"{@plan.logs.size}"</dd>
      <Doubt
        range={@logs.map(count => Range { low: count.fewest, high: count.most })}
        places={0}
        is_loose={@logs?.is_exact == false}
      />
    </div>
  </dl>
}

pub fn write_range(range: Range?, write: fn(Int) -> Text) -> Text {
  match range {
    none => "Unsure"
    some(known) if known.low == known.high => "No change"
    some(known) => "{write(known.low)} to {write(known.high)}"
  }
}

// A loose range holds every answer, but its ends may never happen.
view Doubt(range: Range?, places: Int, is_loose: Bool = false) {
  <dd class="doubt">
    <b>{write_range(range, units => decimal(units, places))}</b>
    if is_loose { " at worst," }
    " with {degrees(field_book.survey.error)} of error"
  </dd>
}

pub fn explain(problem: Problem, span: Int) -> Text {
  match problem {
    :top_not_above_base => "The angle to the top has to be higher than the angle to the base. An angle below eye level takes a minus sign."
    :too_short => "That makes the tree {meters(span)} tall, which doesn't pass chest height. Check the distance and the angles."
    :too_tall => "That makes the tree over {sighting.max_height / 100} m tall, and no tree is. Check the distance and the angles."
  }
}

view NoTree(problem: Problem) {
  live read = field_book.survey.sighting

  fn swap_angles() {
    sighting = Sighting { ..@read, top: @read.base, base: @read.top }
    editing.change(field_book.survey.sighted(sighting))
  }

  <div class="alert warning" role="alert">
    <p>{explain(problem, @read.span())}</p>
    if @read.top < @read.base {
      <button on.click={swap_angles()}>"Swap the angles"</button>
    }
  </div>
}
