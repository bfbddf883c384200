// A chart of the doubt in the height, against the distance from the tree.
import ../drawing/shapes { Point, outline }
import ../rules/figures { decimal }
import ../rules/sighting { microns_per_cm }
import ../rules/standing { Advice, Spot }

const left = 44.0
const right = 312.0
const top = 18.0
const bottom = 140.0

// The largest distance and doubt that the chart has room for.
data Axes { distance: Int, doubt: Int }

fn Axes.x(self, distance: Int) -> F64 { left + (right - left) * F64(distance) / F64(@distance) }

fn Axes.y(self, doubt: Int) -> F64 { bottom - (bottom - top) * F64(doubt) / F64(@doubt) }

fn Axes.place(self, spot: Spot) -> Point { Point { x: @x(spot.distance), y: @y(spot.doubt) } }

// Round values from 0 up to the limit, of which there are at most six.
fn ticks(limit: Int) -> List<Int> {
  var power = 1
  while limit >= 30 * power { power *= 10 }
  step = [1, 2, 5].map(n => n * power).first_where(size => limit < 6 * size) else (10 * power)
  List.filled_by(limit / step + 1, i => i * step)
}

expect ticks(6880) == [0, 2000, 4000, 6000]
expect ticks(3) == [0, 1, 2, 3]

fn tick_label(centimeters: Int) -> Text {
  if centimeters % 100 == 0 { "{centimeters / 100} m" } else { "{F64(centimeters) / 100.0} m" }
}

fn in_words(advice: Advice) -> Text {
  verdict = if advice.here.distance < advice.nearest {
    "Step back."
  } else if advice.here.distance > advice.farthest {
    "Come closer."
  } else {
    "You're well placed."
  }

  (from, to) = (decimal((advice.nearest + 5) / 10, 1), decimal((advice.farthest + 5) / 10, 1))
  "{verdict} On this slope, the error matters least from about {from} to {to} m away."
}

pub view StandingChart(advice: Advice) {
  live axes = Axes {
    distance: advice.spots.last()?.distance else advice.here.distance,
    doubt: max(max(advice.least * 5 / 2, advice.here.doubt * 5 / 4), microns_per_cm),
  }

  live curve = advice.spots.filter(spot => spot.doubt <= @axes.doubt).map(spot => @axes.place(spot))
  live here = @axes.place(advice.here)

  <figure>
    <h3>"Where to stand"</h3>
    <figcaption id="advice">{in_words(advice)}</figcaption>
    <svg
      id="standing"
      viewBox="0 0 320 176"
      role="img"
      aria-label="Error in height, against distance"
    >
      <rect
        x={@axes.x(advice.nearest)}
        y={top}
        width={@axes.x(advice.farthest) - @axes.x(advice.nearest)}
        height={bottom - top}
      />
      <Grid axes={@axes}/>
      <polyline points={outline(@curve)}/>
      <circle cx={@here.x} cy={@here.y} r="4.5"/>
      <text class="here" x={@here.x} y={@here.y - 10.0}>"You"</text>
    </svg>
  </figure>
}

view Grid(axes: Axes) {
  <text x="0" y="9" text-anchor="start">"Error in height"</text>
  for centimeters in ticks(axes.doubt / microns_per_cm) {
    y = axes.y(centimeters * microns_per_cm)
    <line x1={left} x2={right} y1={y} y2={y}/>
    <text x={left - 5.0} y={y + 4.0} text-anchor="end">{tick_label(centimeters)}</text>
  }
  for distance in ticks(axes.distance) {
    <text x={axes.x(distance)} y={bottom + 15.0} text-anchor="middle">{tick_label(distance)}</text>
  }
  <text x={right} y={bottom + 32.0} text-anchor="end">"Distance from the tree"</text>
}
