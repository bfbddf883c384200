import ../rules/bucking
import ../rules/mill { Mill }
import ../rules/stem { Trunk }

test "the pieces cover the stem from the ground to the top" (tree: Stem, order: Mill) {
  var at = 0
  for piece in pieces(bucking.best_plan(tree, order)) {
    expect piece.from == at
    at = piece.to
  }

  expect at == tree.height
}

test "an outline bends where the crown begins" {
  tree = Stem { height: 2000, trunk: Trunk { girth: 1420, taper: 100, crown: 40 } }
  expect Piece { kind: :top, from: 1130, to: 2000 }.outline(tree, (x, y) => Point { x, y })
    == "1130.0,-17.6 1200.0,-17.3 2000.0,0.0 2000.0,0.0 1200.0,17.3 1130.0,17.6"
}
