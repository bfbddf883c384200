// The parts of the scene that are scenery: the hillside, the tree and the surveyor.
import ../drawing/camera { scene_height, scene_width }
import ../drawing/pieces
import ../drawing/shapes { Point, fir, outline }
import ../rules/survey { Appraisal }

pub view Backdrop() {
  <defs>
    <linearGradient id="sky" x2="0" y2="1">
      <stop class="zenith" offset="0"/>
      <stop class="horizon" offset="0.8"/>
    </linearGradient>
  </defs>
  <rect width={scene_width} height={scene_height} fill="url(#sky)"/>
  <path class="far" d="M0,300 C110,235 190,250 290,292 S480,250 590,228 S770,262 840,248 V520 H0Z"/>
  <g class="near">
    <polygon points={outline(ridge())}/>
    for i in 0..46 {
      // The sines scatter the trees, and put them in the same places each time.
      x = F64(i) * 19.0 + 7.0 * (F64(i) * 5.3).sin()
      tall = 34.0 + 13.0 * (F64(i) * 2.1).sin() + 8.0 * (F64(i) * 0.5).sin()
      <polygon points={fir(Point { x, y: ridge_at(x) - tall }, tall + 6.0, tall * 0.3, 4)}/>
    }
  </g>
}

fn ridge_at(x: F64) -> F64 { 400.0 + 22.0 * (x / 150.0 + 2.0).sin() }

fn ridge() -> List<Point> {
  crest = List.filled_by(43, i => Point { x: F64(i) * 20.0, y: ridge_at(F64(i) * 20.0) })
  crest + [Point { x: scene_width, y: scene_height }, Point { x: 0.0, y: scene_height }]
}

// The slope runs straight from her feet to the tree, and levels off beyond each.
pub view Ground(feet: Point, base: Point) {
  live fall = ((base.y - feet.y) / max(base.x - feet.x, 1.0)).clamp(-0.5, 0.5)
  live behind =
    "M-9,{feet.y - 45.0 * @fall} Q{feet.moved(-70.0, -45.0 * @fall).write()} {feet.write()}"
  live beyond = "Q{base.moved(70.0, 40.0 * @fall).write()} 849,{base.y + 40.0 * @fall}"

  <path class="ground" d="{@behind} L{base.write()} {@beyond} V999 H-9Z"/>
}

// The trunk is drawn too thick, or its logs couldn't be seen.
pub view StandingTree(appraisal: Appraisal, base: Point, scale: F64) {
  live tree = appraisal.tree
  live tip = base.moved(0.0, -F64(@tree.height) * scale)
  live depth = F64(@tree.height - @tree.crown_base()) * scale
  live spread = min(@depth * 0.4, 62.0)
  live widening = min(3.0 * scale, 400_000.0 / F64(@tree.diameter(0)))

  if @depth > 0.0 {
    <polygon class="needles dark" points={fir(@tip.moved(0.0, -2.0), @depth * 1.04, @spread, 8)}/>
    <polygon class="needles" points={fir(@tip, @depth * 0.97, @spread * 0.66, 7)}/>
  }
  for piece in pieces.pieces(appraisal.plan) {
    <polygon
      class="piece {piece.kind.name}"
      points={piece.outline(@tree, (at, out) => base.moved(out * @widening, -at * scale))}
    />
  }
}

// She's drawn with her eye at 0,0 and her feet 100 units below it.
pub view Surveyor(eye: Point, stature: F64, angle: Int) {
  <g class="surveyor" transform="translate({eye.x} {eye.y}) scale({stature / 100.0})">
    // A finger that lands between her legs is still on her.
    <polygon fill="transparent" points="-9,52 -16,100 2,100 -4,52"/>
    <path class="legs" d="M-9,52 L-16,97 M-4,52 L2,97"/>
    <path class="hair" d="M-14,-3 Q-25,0 -22,16"/>
    <path class="jacket" d="M-7,20 V48"/>
    <circle class="skin" cx="-6" cy="1" r="9"/>
    <path class="helmet" d="M-17,-2 A11,11 0 0 1 4,-5 L9,-3Z"/>
    <path class="arm" d="M-6,20 L9,21 L8,4"/>
    <rect class="clinometer" y="-3" width="14" height="6" transform="rotate({F64(-angle) / 10.0})"/>
  </g>
}
