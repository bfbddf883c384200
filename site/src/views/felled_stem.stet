// The stem lying down, so that its taper and its cuts can be seen against the mill's minimum.
import ../drawing/pieces
import ../drawing/shapes { Point }
import ../rules/bucking { Log }
import ../rules/figures
import ../rules/mill { Minimum }
import ../rules/survey { Appraisal }

const left = 16.0
const room = 800.0
const middle = 84.0
const max_radius = 50.0
const ruler_y = 160.0

table meters_between_ticks(height: Int) -> Int {
  0..=1200    => 1
  1201..=6000 => 5
  else        => 20
}

fn level_line(y: F64) -> Text { "M{Point { x: left, y }.write()} h{room}" }

pub view FelledStem(appraisal: Appraisal, minimum: Minimum) {
  live tree = appraisal.tree
  live along = room / F64(@tree.height)
  live minimum_radius = F64(minimum) / 20.0
  live across = max_radius / max(F64(@tree.diameter(0)) / 20_000.0, @minimum_radius)
  live band = @minimum_radius * @across

  <svg id="felled" viewBox="0 0 840 192" role="img" aria-label="The stem, cut into logs">
    for piece in pieces.pieces(appraisal.plan) {
      <polygon
        class="piece {piece.kind.name}"
        points={piece.outline(@tree, (at, out) => Point {
          x: left + at * @along,
          y: middle + out * @across,
        })}
      />
    }
    <path class="minimum" d="{level_line(middle - @band)} {level_line(middle + @band)}"/>
    <text class="minimum" x={left + room} y={ruler_y - 7.0}>
      "- - - minimum {figures.decimal(minimum, 1)} cm"
    </text>

    for i, log in appraisal.plan.logs key i {
      <LogLabels number={i + 1} log={log} along={@along} across={@across}/>
    }
    <Ticks height={@tree.height} along={@along}/>
  </svg>
}

// A log that's drawn too short for its labels is left to the table.
view LogLabels(number: Int, log: Log, along: F64, across: F64) {
  live to = left + F64(log.to()) * along
  live width = F64(log.length) * along

  if @width >= 24.0 {
    <text class="number" x={@to - @width / 2.0} y={middle}>"{number}"</text>
  }
  if @width >= 90.0 {
    <text class="end" x={@to} y={middle - F64(log.narrow) / 20_000.0 * across - 12.0}>
      {figures.across(log.narrow)}
    </text>
  }
}

view Ticks(height: Int, along: F64) {
  live step = meters_between_ticks(height)

  <path class="ticks" d={level_line(ruler_y)}/>
  for tick in 0..=height / 100 / @step {
    x = left + F64(tick * @step * 100) * along
    <path class="ticks" d="M{x},{ruler_y} v7"/>
    <text class="tick" x={x} y={ruler_y + 11.0}>
      if tick == 0 { "0" } else { "{tick * @step} m" }
    </text>
  }
}
