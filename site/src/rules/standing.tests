// On the flat, a small error e puts a height h out by e × (2d + h²/d) from a distance d. That's
// least at h/√2, where it's 2√2 × h × e, and within a tenth of that from 0.454 h to 1.102 h.
test "the advice agrees with calculus" {
  advice = advise(Sighting { distance: 10_000, tape: :level, base: 0, top: 450 }, 1)
    else panic("that's a tree")
  expect advice.here.distance == 10_000 and advice.here.doubt / 10_000 == 52
  expect advice.least / 10_000 == 49
  expect 4400 < advice.nearest < 4900 and 10_200 < advice.farthest < 11_200
}

// With the base at 30°, the doubt is least at h × cos 30° / √2, and is e × h × (2√2 + 1) / cos 30°.
// That's 77.2 cm for an eye on the ground. With it 1.6 m up, a separate search finds 76.9 cm.
test "the advice allows for the slope" {
  advice = advise(Sighting { distance: 8660, tape: :level, base: 300, top: 600 }, 1)
    else panic("that's a tree")
  expect advice.least / 10_000 == 76
}

test "there's no advice without a tree" {
  expect advise(Sighting { distance: 2000, tape: :level, base: 450, top: 0 }, 10) is none
}

// On the flat, her eye is 1.6 m up, so from 3 m away she looks down 28.1° to the base. A separate
// search of that ground finds a least doubt of 1.287 m, and a good place from 12.0 to 28.8 m.
test "looking down at a base that's close by doesn't make flat ground a slope" {
  advice = advise(Sighting { distance: 300, tape: :level, base: -281, top: 833 }, 10)
    else panic("that's a tree")
  expect 127 <= advice.least / 10_000 <= 129
  expect 1170 < advice.nearest < 1260 and 2770 < advice.farthest < 2960
}

// The ground's rise toward the tree is a percentage, and the other two are in meters.
type Grade = Int where -50 <= it <= 50
type Tall = Int where 6 <= it <= 40
type Away = Int where 3 <= it <= 60

// What she would read on that hillside, with her eye 1.6 m above it.
fn read_from(away: Away, grade: Grade, tall: Tall, tape: sighting.Tape) -> Sighting {
  (reach, base) = (F64(away * 100), F64(away * grade - 160))
  Sighting {
    distance: (if tape == :level { reach } else { reach.hypot(base) }).round().to_int_clamped(),
    tape,
    base: (base.atan2(reach).to_degrees() * 10.0).round().to_int_clamped(),
    top: ((base + F64(tall * 100)).atan2(reach).to_degrees() * 10.0).round().to_int_clamped(),
  }
}

// The least doubt and the two ends of the good places. They're shares of the height that she finds,
// since from far off her rounded angles make a small tree a few percent taller or shorter.
fn advised(read: Sighting) -> List<F64> {
  advice = advise(read, 10) else panic("that's a tree")
  [advice.least, advice.nearest, advice.farthest].map(figure => F64(figure) / F64(read.span()))
}

// The chart's places are about 3% apart, so the two differ a little.
test "one tree on one hillside gets the same advice, wherever she stands" (
  grade: Grade,
  tall: Tall,
  tape: sighting.Tape,
  here: Away,
  there: Away,
) {
  first = advised(read_from(here, grade, tall, tape))
  second = advised(read_from(there, grade, tall, tape))
  for i, tolerance in [0.03, 0.08, 0.08] { expect (second[i] / first[i]).is_near(1.0, tolerance) }
}
