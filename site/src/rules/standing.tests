// On the flat, a small error e puts a height h out by e × (2d + h²/d) from a distance d. That's
// least at h/√2, where it's 2√2 × h × e, and within a tenth of that from 0.454 h to 1.102 h.
test "the advice agrees with calculus" {
  advice = advise(Sighting { distance: 10_000, tape: :level, base: 0, top: 450 }, 1)
    else panic("that's a tree")
  expect advice.here.distance == 10_000 and advice.here.doubt / 10_000 == 52
  expect advice.least / 10_000 == 49
  expect 4400 < advice.nearest < 4900 and 10_200 < advice.farthest < 11_200
}

// With the base at 30°, the doubt is least at h × cos 30° / √2, and is e × h × (2√2 + 1) / cos 30°.
test "the advice allows for the slope" {
  advice = advise(Sighting { distance: 8660, tape: :level, base: 300, top: 600 }, 1)
    else panic("that's a tree")
  expect advice.least / 10_000 == 77
}

test "there's no advice without a tree" {
  expect advise(Sighting { distance: 2000, tape: :level, base: 450, top: 0 }, 10) is none
}
