// Dragging the surveyor, the top and the base.
import ../drawing/camera { Camera, Corners, scene_width }
import ../drawing/dragging { Drag, Grip, ring_radius }
import ../drawing/shapes { Point }
import ../drawing/surveyor { Stance }
import ../state/editing
import ../state/field_book

const settling_ms = 260.0

var drag: Drag? = none

pub live is_dragging = @drag is not none

// After a drag, the view glides from this camera to its usual one, and has this share still to go.
var settling: (Camera, F64)? = none

pub live lens: Camera = {
  now = field_book.survey.sighting
  if @drag is some(held) {
    held.camera_for(now)
  } else if @settling is some((from, share)) {
    Camera.fitting(now).blended(from, share * share)
  } else {
    Camera.fitting(now)
  }
}

// Which handle the press that's on its way to the scene began on.
var pressed: Grip? = none

fn point_of(event: PointerEvent) -> Point {
  Point { x: event.x * scene_width / event.width, y: event.y * scene_width / event.width }
}

pub fn begin(event: PointerEvent) {
  grip = replace(edit @pressed, none) else return
  if @drag is not none or event.button != 0 { return }
  editing.finish()
  sighting = field_book.survey.sighting
  @drag = Drag { grip, pointer: event.id, from: point_of(event), sighting, camera: @lens }
}

pub fn follow(event: PointerEvent) {
  if @drag is some(held) and held.pointer == event.id {
    sighting = held.sighting_at(point_of(event)) else return
    editing.adjust(field_book.survey.sighted(sighting))
  }
}

pub fn finish(event: PointerEvent) {
  if @drag?.pointer != event.id { return }
  editing.finish()
  settle()
}

pub fn abandon() {
  if @drag is none { return }
  editing.cancel()
  settle()
}

action settle() {
  restart if running

  @settling = (@lens, 1.0)
  @drag = none
  if not Window.matches_media("(prefers-reduced-motion: reduce)") {
    start = await Window.next_frame()
    while @settling is some((from, share)) and share > 0.0 {
      now = await Window.next_frame()
      @settling = (from, max(0.0, 1.0 - (now - start) / settling_ms))
    }
  }

  @settling = none
}

// `children` is the surveyor. Beside a short tree she's far larger than her ring, and all of her is
// a handle.
pub view Handles(corners: Corners, stance: Stance, children: view()) {
  live waist = stance.waist()

  <Handle grip={:eye} at={@waist} radius={stance.ring_radius()} beneath={[]}>children()</Handle>
  <Handle grip={:base} at={corners.base} radius={ring_radius} beneath={[@waist]}/>
  <Handle grip={:top} at={corners.top} radius={ring_radius} beneath={[@waist, corners.base]}/>
}

// A handle reaches at most halfway to those that are drawn beneath it, or it would take their
// presses.
view Handle(grip: Grip, at: Point, radius: F64, beneath: [Point], children: view()) {
  live gap = beneath.map(other => (other.x - at.x).hypot(other.y - at.y)).min() else scene_width

  <g class="handle {grip.name}" class.held={@drag?.grip == grip} on.pointerdown={@pressed = grip}>
    children()
    <circle class="reach" cx={at.x} cy={at.y} r={min(radius + 22.0, @gap / 2.0)}/>
    <circle class="ring" cx={at.x} cy={at.y} r={radius}/>
  </g>
}
