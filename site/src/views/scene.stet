// The drawing of the surveyor, the tree and the two sighting triangles.
import ../drawing/camera { Corners, scene_height, scene_width }
import ../drawing/labels { lay_out, ruler_offset }
import ../drawing/shapes { Point, arc, outline }
import ../drawing/surveyor { Stance }
import ../rules/figures { meters }
import ../rules/sighting { Sighting }
import ../state/field_book
import ../state/tree_figures
import ./handles { Handles }
import ./landscape { Backdrop, Ground, StandingTree, Surveyor }

pub view Scene() {
  live read = field_book.survey.sighting
  live corners = handles.lens.corners(@read)
  live stance = Stance(handles.lens)

  <figure>
    <svg
      id="scene"
      viewBox="0 0 {scene_width} {scene_height}"
      role="img"
      aria-label="The sighting triangles"
      on.pointerdown={handles.begin(event)}
      on.pointermove={handles.follow(event)}
      on.pointerup={handles.finish(event)}
      on.pointercancel={handles.abandon()}
      // Any other swipe scrolls the page. `touch-action` can't be set for just a part of an SVG.
      on.touchmove={if handles.is_dragging { event.prevent_default() }}
    >
      <Backdrop/>
      <Ground feet={@stance.feet()} base={@corners.base}/>
      <Triangle class="top" corners={@corners} to={@corners.top} angle={@read.top} radius={62.0}/>
      <Triangle
        class="base"
        corners={@corners}
        to={@corners.base}
        angle={@read.base}
        radius={48.0}
      />
      if tree_figures.appraisal is some(appraisal) {
        <StandingTree appraisal={appraisal} base={@corners.base} scale={handles.lens.scale}/>
        <Ruler corners={@corners}/>
      }
      <polyline class="eye-level" points={outline([@corners.eye, @corners.level])}/>
      <Labels read={@read}/>
      <Handles corners={@corners} stance={@stance}>
        <Surveyor eye={@stance.eye} stature={@stance.stature} angle={@read.top}/>
      </Handles>
    </svg>
    <p class="tip">"Drag the surveyor, or either ring"</p>
    <figcaption>
      if tree_figures.appraisal is not none { <Working read={@read}/> }
    </figcaption>
  </figure>
}

view Triangle(corners: Corners, to: Point, angle: Int, radius: F64, ...g) {
  live error = field_book.survey.error

  <g ...>
    <polygon class="triangle" points={outline([corners.eye, corners.level, to])}/>
    <polygon
      class="doubt"
      points={outline([
        corners.eye,
        corners.crossing(angle + @error),
        corners.crossing(angle - @error),
      ])}
    />
    <path
      class="line"
      d={arc(corners.eye, angle, min(radius, (to.x - corners.eye.x) * radius / 160.0))}
    />
    <polyline class="line" points={outline([corners.eye, to])}/>
  </g>
}

view Ruler(corners: Corners) {
  live top = corners.top.moved(ruler_offset, 0.0)

  <path class="ruler" d="M{@top.write()} h-7 h14 h-7 V{corners.base.y} h-7 h14"/>
}

// The figures are laid out for both kinds of screen, and the style sheet picks one.
view Labels(read: Sighting) {
  live has_tree = tree_figures.appraisal is not none
  live wide = lay_out(read, handles.lens, @has_tree, :wide)
  live narrow = lay_out(read, handles.lens, @has_tree, :narrow)

  for i, label in @wide key i {
    on_phone = @narrow[i]
    <g
      class="label {label.subject.name}"
      style.--wide-x="{label.bounds.middle.x}px"
      style.--wide-y="{label.bounds.middle.y}px"
      style.--wide-size="{label.font_size}px"
      style.--narrow-x="{on_phone.bounds.middle.x}px"
      style.--narrow-y="{on_phone.bounds.middle.y}px"
      style.--narrow-size="{on_phone.font_size}px"
    >
      <text textLength="{label.ems}em" lengthAdjust="spacingAndGlyphs">{label.text}</text>
    </g>
  }
}

// The sum that gives the height, as it would be said aloud.
view Working(read: Sighting) {
  live top = read.top_rise()
  live base = read.base_rise()

  <p id="working">
    if @top < 0 {
      <b class="base">"{meters(-@base)} down to the base"</b>
      " − "
      <b class="top">"{meters(-@top)} down to the top"</b>
    } else {
      <b class="top">"{meters(@top)} up to the top"</b>
      if @base > 0 {
        " − "
        <b class="base">"{meters(@base)} up to the base"</b>
      } else {
        " + "
        <b class="base">"{meters(-@base)} down to the base"</b>
      }
    }
    " = "
    <b>{meters(read.span())}</b>
  </p>
}
