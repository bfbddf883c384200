// The stem's own diameter agrees with what was entered, to within a micrometer.
part of survey

proof fn diameter_follows_the_entries(tree: Stem, at: Size, across: Int) {
  require at <= tree.height and across > 0
  claim if tree.diameter(at) >= across { is_as_thick(tree.trunk, tree.height, at, across) }
  claim if is_as_thick(tree.trunk, tree.height, at, across + 1) { tree.diameter(at) >= across }

  base = tree.crown_base()
  crown = tree.height - base
  prove crown == min(tree.height * tree.trunk.crown / 100, tree.height - 130)
  if at <= base { return }
  wide = stem.by_taper(tree.trunk, base)
  girth = tree.trunk.girth * 1000 * 113 - tree.trunk.taper * (base - 130) * 355
  mul_monotonic(base, at, tree.trunk.taper)
  if tree.diameter(at) >= across {
    mul_monotonic(wide * 355, girth, tree.height - at)
  } else {
    mul_monotonic(girth, (wide + 1) * 355, tree.height - at)
  }
}
