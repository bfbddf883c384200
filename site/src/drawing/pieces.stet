// A cut stem as a row of pieces to draw, whether it's standing or lying down.
import ../rules/bucking { Plan }
import ../rules/stem { Stem }
import ./shapes { Point, outline }

pub type Kind = stump | trim | log | top

pub data Piece { kind: Kind, key from: Size, to: Size }

// The pieces from the ground up, without any that has no length.
pub fn pieces(plan: Plan) -> List<Piece> {
  var all: List<Piece> = [Piece { kind: :stump, from: 0, to: plan.stump }]
  for log in plan.logs {
    all.push(Piece { kind: :trim, from: all[all.size - 1].to, to: log.from })
    all.push(Piece { kind: :log, from: log.from, to: log.to() })
  }

  all.push(Piece { kind: :top, from: plan.height - plan.top, to: plan.height })
  all.filter(piece => piece.from < piece.to)
}

// `place` is given a height up the stem and an offset from its middle, both in centimeters.
pub fn Piece.outline(self, tree: Stem, place: fn(F64, F64) -> Point) -> Text {
  bends = [tree.crown_base(), tree.runs_out_at() else 0].filter(at => @from < at < @to).sorted()
  radii =
    ([Int(@from)] + bends + [Int(@to)]).map(at => (F64(at), F64(tree.diameter(at)) / 20_000.0))
  up = radii.map(((at, radius)) => place(at, -radius))
  down = radii.reversed().map(((at, radius)) => place(at, radius))
  outline(up + down)
}
