// How the stem at one place compares with another place, and with a taller tree of the same trunk.
part of stem

// The stem never thickens on the way up, so a log is nowhere thinner than at its narrow end.
pub proof fn narrows_upward(tree: Stem, low: Size, high: Size) {
  require low <= high <= tree.height
  claim tree.diameter(high) <= tree.diameter(low)
}

// Whether two stems differ only in height, and the second is at least as tall.
pub spec fn is_no_taller(short: Stem, tall: Stem) -> Bool {
  short.trunk == tall.trunk and short.height <= tall.height
}

// A taller tree is nowhere thinner.
pub proof fn taller_is_no_thinner(short: Stem, tall: Stem, at: Size) {
  require is_no_taller(short, tall) and at <= short.height
  claim short.diameter(at) <= tall.diameter(at)
  decreases tall.height - short.height

  if short.height == tall.height { return }
  next = Stem { height: short.height + 1, trunk: short.trunk }
  a_centimeter_no_thinner(short, next, at)
  taller_is_no_thinner(next, tall, at)
}

proof fn a_centimeter_no_thinner(short: Stem, tall: Stem, at: Size) {
  require short.trunk == tall.trunk and tall.height == short.height + 1 and at <= short.height
  claim short.diameter(at) <= tall.diameter(at)

  crown_moves_a_centimeter_at_most(short, tall)
  base = short.crown_base()
  if at <= tall.crown_base() { return }
  wide = by_taper(short.trunk, base)
  crown = short.height - base
  thick = short.diameter(at)
  if thick == 0 { return }
  if tall.crown_base() > base {
    moved_crown_is_no_thinner(wide, short.trunk.taper, crown, at - base, thick)
    prove by_taper(tall.trunk, base + 1) == wide - short.trunk.taper
  }
}

proof fn crown_moves_a_centimeter_at_most(short: Stem, tall: Stem) {
  require short.trunk == tall.trunk and tall.height == short.height + 1
  claim short.crown_base() <= tall.crown_base() <= short.crown_base() + 1
}

// What's under both the taper and the crown's line, `up` into the crown, is still under that line
// once the whole crown has moved up a centimeter.
proof fn moved_crown_is_no_thinner(wide: Int, taper: Int, crown: Int, up: Int, thick: Int) {
  require taper >= 0 and 1 <= up <= crown
  require thick <= wide - taper * up and thick * crown <= wide * (crown - up)
  claim thick * crown <= (wide - taper) * (crown - up + 1)
}

// A log holds no less if it's cut from the same place in a taller tree.
pub proof fn taller_holds_no_less(short: Stem, tall: Stem, from: Size, to: Size) {
  require is_no_taller(short, tall) and from <= to <= short.height and short.diameter(to) > 0
  claim short.liters(from, to) <= tall.liters(from, to)
  decreases tall.height - short.height

  if short.height == tall.height { return }
  next = Stem { height: short.height + 1, trunk: short.trunk }
  a_centimeter_holds_no_less(short, next, from, to)
  a_centimeter_no_thinner(short, next, to)
  taller_holds_no_less(next, tall, from, to)
}

proof fn a_centimeter_holds_no_less(short: Stem, tall: Stem, from: Size, to: Size) {
  require short.trunk == tall.trunk and tall.height == short.height + 1
  require from <= to <= short.height and short.diameter(to) > 0
  claim short.liters(from, to) <= tall.liters(from, to)

  crown_moves_a_centimeter_at_most(short, tall)
  bend = short.crown_base().clamp(from, to)
  next = tall.crown_base().clamp(from, to)
  a_centimeter_no_thinner(short, tall, from)
  a_centimeter_no_thinner(short, tall, bend)
  a_centimeter_no_thinner(short, tall, to)
  (wide, middle, narrow) = (short.diameter(from), short.diameter(bend), short.diameter(to))
  if next == bend {
    // The bend stays put, and neither cone is thinner at either end.
    cone_grows(wide, middle, tall.diameter(from), tall.diameter(bend), bend - from)
    cone_grows(middle, narrow, tall.diameter(bend), tall.diameter(to), to - bend)
  } else {
    taper = short.trunk.taper
    bend_moves_up(wide, middle, narrow, taper, bend - from, to - bend)
    cone_grows(middle - taper, narrow, middle - taper, tall.diameter(to), to - next)
  }

  liters_follow_cones(short, tall, from, to)
}

proof fn liters_follow_cones(short: Stem, tall: Stem, from: Size, to: Size) {
  require from <= to <= short.height <= tall.height
  require cones_of(short, from, to) <= cones_of(tall, from, to)
  claim short.liters(from, to) <= tall.liters(from, to)
}

spec fn cones_of(tree: Stem, from: Size, to: Size) -> Int {
  require from <= to <= tree.height

  bend = tree.crown_base().clamp(from, to)
  exact_cone(tree.diameter(from), tree.diameter(bend), bend - from)
    + exact_cone(tree.diameter(bend), tree.diameter(to), to - bend)
}

spec fn exact_cone(wide: Int, narrow: Int, length: Int) -> Int {
  (wide * wide + wide * narrow + narrow * narrow) * length
}

proof fn cone_grows(wide: Int, narrow: Int, wider: Int, less_narrow: Int, length: Int) {
  require 0 <= wide <= wider and 0 <= narrow <= less_narrow and length >= 0
  claim exact_cone(wide, narrow, length) <= exact_cone(wider, less_narrow, length)
}

// Following the taper for one more centimeter before the bend loses no wood.
proof fn bend_moves_up(wide: Int, middle: Int, narrow: Int, taper: Int, below: Int, above: Int) {
  require taper >= 0 and below >= 0 and above >= 1
  require wide == middle + taper * below and 0 <= narrow <= middle - taper * above
  claim exact_cone(wide, middle, below) + exact_cone(middle, narrow, above)
    <= exact_cone(wide, middle - taper, below + 1) + exact_cone(middle - taper, narrow, above - 1)

  // This product is just what's gained.
  mul_nonnegative(middle - taper * above - narrow, 2 * middle - taper + narrow)
}

proof fn between_cylinders(wide: Int, middle: Int, narrow: Int, below: Int, above: Int) {
  require 0 <= narrow <= middle <= wide and below >= 0 and above >= 0

  spec cones = exact_cone(wide, middle, below) + exact_cone(middle, narrow, above)
  claim 3 * (below + above) * narrow * narrow <= cones <= 3 * (below + above) * wide * wide
}
