// What a small error in either angle does to the answer.
import ../drawing/pieces
import ../drawing/shapes { Point }
import ../rules/bucking { Plan }
import ../rules/figures { cubic_meters, degrees, meters, signed }
import ../rules/misreading { Case, Slip, as_read }
import ../rules/spread { Spread }
import ../rules/standing
import ../rules/survey { Appraisal }
import ../state/field_book
import ../state/tree_figures
import ./fields { NumberField, Slider }
import ./standing_chart { StandingChart }

pub view ErrorForm() {
  live advice = standing.advise(field_book.survey.sighting, field_book.survey.error)

  <div class="form">
    <NumberField
      entry={:error}
      hint="How far off a reading may be"
      slider={Slider { low: 1, high: 50 }}
    />
    if tree_figures.appraisal is some(found) {
      if tree_figures.spread is some(spread) {
        <Verdict plan={found.plan} spread={spread}/>
      } else {
        <p class="alert warning" id="verdict">
          "With that much error, these angles might make no tree at all. Sight it again from another distance."
        </p>
      }
    }
    if @advice is some(found) { <StandingChart advice={found}/> }
  </div>
}

view Verdict(plan: Plan, spread: Spread) {
  <p id="verdict">
    "With each angle up to {degrees(field_book.survey.error)} off, the tree could be "
    <b>"{meters(plan.height - spread.height.low)} shorter"</b>
    " or "
    <b>"{meters(spread.height.high - plan.height)} taller"</b>
    ". The mill could get "
    <b>"{cubic_meters(plan.volume() - spread.volume.low)} less"</b>
    " or "
    <b>"{cubic_meters(spread.volume.high - plan.volume())} more"</b>
    "."
  </p>
}

pub view Cases() {
  // All the stems share one scale, so that their lengths can be compared.
  live tallest = tree_figures.cases.map(case => case.appraisal?.tree.height else 0).max() else 0

  if tree_figures.appraisal is some(found) {
    <p class="muted">
      "What the tree would yield if the true angles were higher or lower than you read them. The ranges also allow for the errors between these."
    </p>
    <ul id="cases" aria-label="The answer if the true angles differ">
      for case in tree_figures.cases {
        <li class.as-read={case.misreading == as_read}>
          <h3>
            <span class="top">"Top {shift(case.misreading.top, field_book.survey.error)}"</span>
            " "
            <span class="base">"Base {shift(case.misreading.base, field_book.survey.error)}"</span>
          </h3>
          if case.appraisal is some(shifted) {
            <SmallStem appraisal={shifted} tallest={@tallest}/>
            <Shifts plan={shifted.plan} from={found.plan}/>
          } else {
            <p class="muted">"These angles make no tree."</p>
          }
        </li>
      }
    </ul>
  } else {
    <p class="empty">"There's nothing to compare until the sighting makes a tree."</p>
  }
}

fn shift(slip: Slip, error: Int) -> Text {
  if slip == :as_read { "as read" } else { signed(slip.sign * error, degrees) }
}

view SmallStem(appraisal: Appraisal, tallest: Int) {
  live along = 240.0 / F64(tallest)
  live across = 200_000.0 / F64(appraisal.tree.diameter(0))

  <svg viewBox="-1 -11 242 22" aria-hidden="true">
    for piece in pieces.pieces(appraisal.plan) {
      <polygon
        class="piece {piece.kind.name}"
        points={piece.outline(appraisal.tree, (at, out) => Point {
          x: at * @along,
          y: out * @across,
        })}
      />
    }
  </svg>
}

view Shifts(plan: Plan, from: Plan) {
  <p class="volume">
    <b>{cubic_meters(plan.volume())}</b>
    <Change amount={plan.volume() - from.volume()} places={3}/>
  </p>
  <p class="height">
    {meters(plan.height)} <Change amount={plan.height - from.height} places={2}/>
  </p>
  <p class="logs">
    {plan.logs.size.with_noun("log", "logs")}
    <Change amount={plan.logs.size - from.logs.size} places={0}/>
  </p>
}

view Change(amount: Int, places: Int) {
  if amount != 0 {
    " "
    <span class={if amount > 0 { "success" } else { "danger" }}>
      {signed(amount, units => figures.decimal(units, places))}
    </span>
  }
}
