import ../rules/sighting { Sighting }

fn expect_room(read: Sighting) {
  has_tree = read.height() succeeds
  for screen in Screen.all {
    placed = lay_out(read, Camera.fitting(read), has_tree, screen)
    expect placed.size == if has_tree { 6 } else { 3 }

    // The ruler's figures read downward: the top, the height and the base.
    if has_tree {
      expect placed[0].bounds.middle.y < placed[1].bounds.middle.y < placed[2].bounds.middle.y
    }
  }
}

test "there's room for every figure of any sighting" (read: Sighting) { expect_room(read) }

// A sighting that's drawn from the whole of its type seldom has a large surveyor and a tree.
test "there's room for every figure, near and far, from straight down to straight up" {
  set_time_limit(120s)
  for distance in [100, 200, 400, 2400, 20_000] {
    for base in -899..=899 by 62 {
      for rise in [1, 10, 100, 400, 800, 1798] {
        expect_room(Sighting { distance, tape: :level, base, top: min(base + rise, 899) })
      }
    }
  }
}

// While the view glides back from a drag, it may still be framed for quite another sighting.
test "there's room for every figure, even if the tree is far outside the scene" (
  read: Sighting,
  framed: Sighting,
) {
  for screen in Screen.all {
    expect lay_out(read, Camera.fitting(framed), true, screen).size == 6
  }
}
