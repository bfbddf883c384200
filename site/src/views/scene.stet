// The drawing of the surveyor, the tree and the two sighting triangles.
import ../drawing/camera { Corners, scene_height, scene_width }
import ../drawing/shapes { Point, arc, outline }
import ../drawing/surveyor { Stance }
import ../field_book
import ../rules/figures { degrees, meters, signed }
import ../rules/sighting { Sighting }
import ./handles { Handles }
import ./landscape { Backdrop, Ground, StandingTree, Surveyor }

// The height's ruler stands clear of the crown.
const ruler_offset = 76.0

pub view Scene() {
  live read = field_book.survey.sighting
  live corners = handles.lens.corners(@read)
  live stance = Stance(handles.lens)

  <figure>
    <svg
      id="scene"
      viewBox="0 0 {scene_width} {scene_height}"
      role="img"
      aria-label="The sighting triangles"
      on.pointerdown={handles.begin(event)}
      on.pointermove={handles.follow(event)}
      on.pointerup={handles.finish(event)}
      on.pointercancel={handles.abandon()}
      // Any other swipe scrolls the page. `touch-action` can't be set for just a part of an SVG.
      on.touchmove={if handles.is_dragging { event.prevent_default() }}
    >
      <Backdrop/>
      <Ground feet={@stance.feet()} base={@corners.base}/>
      <Triangle class="top" corners={@corners} to={@corners.top} angle={@read.top} radius={62.0}/>
      <Triangle
        class="base"
        corners={@corners}
        to={@corners.base}
        angle={@read.base}
        radius={48.0}
      />
      if field_book.appraisal is some(appraisal) {
        <StandingTree appraisal={appraisal} base={@corners.base} scale={handles.lens.scale}/>
        <Ruler read={@read} corners={@corners}/>
      }
      <Labels read={@read} corners={@corners}/>
      <Handles corners={@corners} stance={@stance}>
        <Surveyor eye={@stance.eye} stature={@stance.stature} angle={@read.top}/>
      </Handles>
    </svg>
    <p class="tip">"Drag the surveyor, or either ring"</p>
    <figcaption>
      if field_book.appraisal is not none { <Working read={@read}/> }
    </figcaption>
  </figure>
}

view Triangle(corners: Corners, to: Point, angle: Int, radius: F64, ...g) {
  live error = field_book.survey.error

  <g ...>
    <polygon class="triangle" points={outline([corners.eye, corners.level, to])}/>
    <polygon
      class="doubt"
      points={outline([
        corners.eye,
        corners.crossing(angle + @error),
        corners.crossing(angle - @error),
      ])}
    />
    <path
      class="line"
      d={arc(corners.eye, angle, min(radius, (to.x - corners.eye.x) * radius / 160.0))}
    />
    <polyline class="line" points={outline([corners.eye, to])}/>
  </g>
}

view Labels(read: Sighting, corners: Corners) {
  live eye = corners.eye
  live gap = corners.level.x - @eye.x
  live top = @eye.toward(max(read.top, 0), min(76.0, @gap * 0.6)).moved(-4.0, -10.0)
  live base = @eye.toward(min(read.base, 0), min(76.0, @gap * 0.4)).moved(0.0, 8.0)

  <polyline class="eye-level" points={outline([@eye, corners.level])}/>
  <text class="top" x={@top.x} y={@top.y} text-anchor="end">{signed(read.top, degrees)}</text>
  <text class="base under" x={@base.x} y={@base.y} text-anchor="middle">
    {signed(read.base, degrees)}
  </text>
  <text x={@eye.x + @gap * 0.62} y={@eye.y - 8.0} text-anchor="middle">
    {meters(read.reach().round().to_int_clamped())}
  </text>
}

// The height, and how far each end of the tree is from eye level.
view Ruler(read: Sighting, corners: Corners) {
  live top = corners.top.moved(ruler_offset, 0.0)
  live base = corners.base.moved(ruler_offset, 0.0)
  live middle = (@top.y + @base.y) / 2.0

  // The labels are kept apart even if the tree is drawn very small.
  <path class="ruler" d="M{@top.write()} h-7 h14 h-7 V{@base.y} h-7 h14"/>
  <g transform="translate({@top.x + 12.0} 0)">
    <text class="top" y={min(@top.y, @middle - 18.0)}>{signed(read.top_rise(), meters)}</text>
    <text class="height" y={@middle + 7.0}>{meters(read.span())}</text>
    <text class="base under" y={max(@base.y + 5.0, @middle + 16.0)}>
      {signed(read.base_rise(), meters)}
    </text>
  </g>
}

// The sum that gives the height, as it would be said aloud.
view Working(read: Sighting) {
  live top = read.top_rise()
  live base = read.base_rise()

  <p id="working">
    if @top < 0 {
      <b class="base">"{meters(-@base)} down to the base"</b>
      " − "
      <b class="top">"{meters(-@top)} down to the top"</b>
    } else {
      <b class="top">"{meters(@top)} up to the top"</b>
      if @base > 0 {
        " − "
        <b class="base">"{meters(@base)} up to the base"</b>
      } else {
        " + "
        <b class="base">"{meters(-@base)} down to the base"</b>
      }
    }
    " = "
    <b>{meters(read.span())}</b>
  </p>
}
