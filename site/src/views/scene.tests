import random
import test_tabs { BoundingBox, BrowserTab, css, open_tab, wait }
import ../helpers { corners_of, sight }

with test_tabs

// The angle at the eye of one of the triangles, as it's drawn.
fn drawn_angle(tab: BrowserTab, selector: Str) -> F64 {
  [eye, level, target] = corners_of(tab, selector)[..] else panic("that's no triangle")
  expect level.y == eye.y and level.x == target.x
  (eye.y - target.y).atan2(target.x - eye.x).to_degrees()
}

test "the triangles are drawn at the true angles, and the tree stands between their tips" {
  tab = open_tab("/")
  (base, top) = each((-14.0, 41.9), (9.0, 52.5), (-40.0, -8.0))
  sight(tab, "24", "{base}", "{top}")
  expect drawn_angle(tab, "#scene .top .triangle").is_near(top, 0.05)
  expect drawn_angle(tab, "#scene .base .triangle").is_near(base, 0.05)

  ground = corners_of(tab, "#scene .piece.stump")[0].y
  tip = corners_of(tab, "#scene .piece.top").map(point => point.y).min() else 0.0
  expect ground == corners_of(tab, "#scene .base .triangle")[2].y
  expect tip.is_near(corners_of(tab, "#scene .top .triangle")[2].y, 0.11)
}

test "each line of sight has a wedge as wide as the error" {
  tab = open_tab("/")
  tab.type("Error in each angle", "3")
  [eye, high, low] = corners_of(tab, "#scene .top .doubt")[..] else panic("that's no wedge")
  expect (eye.y - high.y).atan2(high.x - eye.x).to_degrees().is_near(44.9, 0.05)
  expect (eye.y - low.y).atan2(low.x - eye.x).to_degrees().is_near(38.9, 0.05)
}

test "the scene is labeled with the readings, and shows each log" {
  tab = open_tab("/")
  expect tab.texts(css("#scene text"))
    == ["+21.54 m", "27.52 m", "−5.98 m", "+41.9°", "−14.0°", "24.00 m"]
  expect tab.texts(css("#scene .top text")) == ["+21.54 m", "+41.9°"]
  expect tab.texts(css("#scene .base text")) == ["−5.98 m", "−14.0°"]
  expect tab.count(css("#scene .piece.log")) == 5
  tab.click("Along the slope")
  expect tab.texts(css("#scene text")).last() == "23.29 m"
}

test "the working adds a base that's below eye level, and subtracts one that's above" {
  tab = open_tab("/")
  sight(tab, "20", "-10", "45")
  expect tab.texts(css("#working")) == ["20.00 m up to the top + 3.53 m down to the base = 23.53 m"]
  sight(tab, "20", "10", "45")
  expect tab.texts(css("#working")) == ["20.00 m up to the top − 3.53 m up to the base = 16.47 m"]
  sight(tab, "20", "-45", "-10")
  expect tab.texts(css("#working"))
    == ["20.00 m down to the base − 3.53 m down to the top = 16.47 m"]
}

test "angles that make no tree are still drawn, without one" {
  tab = open_tab("/")
  sight(tab, "20", "30", "10")
  expect drawn_angle(tab, "#scene .base .triangle").is_near(30.0, 0.05)
  expect tab.count(css("#scene .piece, #working")) == 0
}

fn is_inside(box: BoundingBox, frame: BoundingBox) -> Bool {
  frame.x <= box.x
    and box.x + box.width <= frame.x + frame.width
    and frame.y <= box.y
    and box.y + box.height <= frame.y + frame.height
}

// What's wrong with the words in the drawing, as the browser has laid them out.
fn illegible(tab: BrowserTab) -> List<Text> {
  selector = css("#scene text, .tip")
  (words, boxes) = (tab.texts(selector), tab.bounding_boxes(selector))
  handles = tab.bounding_boxes(css("#scene .ring, #scene .surveyor"))
  scene = tab.bounding_box(css("#scene"))
  expect words.size == 4 + 3 * tab.count(css("#height")) and handles.size == 4

  var faults = List<Text>()
  for i, box in boxes {
    // The part of a handle that's dragged past the scene's edge isn't drawn.
    if box.overlaps(scene) and handles.any(handle => handle.overlaps(box)) {
      faults.push("{words[i]} covers a handle")
    }

    is_figure = i < boxes.size - 1
    if is_figure and not is_inside(box, scene) { faults.push("{words[i]} is cut off") }
    for j in 0..i {
      if boxes[j].overlaps(box) { faults.push("{words[i]} covers {words[j]}") }
    }
  }

  faults
}

test "no words cover each other, a ring or the surveyor, in the examples or a crowded scene" {
  set_time_limit(120s)
  tab = open_tab("/")
  tab.resize(each(390, 1280), 800)
  for example in ["Base below eye", "Base above eye", "Too close"] {
    tab.click(example)
    expect (example, illegible(tab)) == (example, [])
  }

  sight(tab, "30", "-40", "-5")
  expect tab.texts(css("#height")) == ["22.55 m"] and illegible(tab) == []
  sight(tab, "2", "-14", "85")
  expect tab.texts(css("#height")) == ["23.36 m"] and illegible(tab) == []
}

// Most are a few meters off or within a few degrees, since that's where the drawing is crowded.
fn draw_sighting(tab: BrowserTab, edit dice: random.Rng) {
  distance = 1 + dice.below([3, 30, 200][dice.below(3)])
  base = dice.below(179) - 89
  top = min(base - 2 + dice.below([8, 60, 180][dice.below(3)]), 89)
  sight(tab, "{distance}", "{base}", "{max(top, -89)}")
}

test "for any sighting, every figure can be read, on a phone or a wide screen" {
  set_time_limit(240s)
  tab = open_tab("/")
  var dice = random.new(6)
  for _ in 0..30 {
    draw_sighting(tab, edit dice)
    for width in [320, 390, 1280] {
      tab.resize(width, 800)
      expect illegible(tab) == []
    }
  }
}

test "every figure can be read during a drag, even one that runs off the edge" {
  set_time_limit(120s)
  tab = open_tab("/")
  tab.resize(each(390, 1280), 1000)
  [eye, _, top] = corners_of(tab, "#scene .top .triangle")[..] else panic("that's no triangle")
  for grip in [eye, top] {
    tab.point_at(css("#scene"), grip.x, grip.y)
    tab.pointer_down()
    for (x, y) in [(-20.0, -60.0), (500.0, -60.0), (520.0, 440.0), (-20.0, 560.0)] {
      tab.point_at(css("#scene"), x, y)
      expect illegible(tab) == []
    }

    tab.press("escape")
    tab.pointer_up()
    wait(1s)
  }
}

test "the figures outlast a much taller tree that's chosen just after a drag" {
  tab = open_tab("/")
  sight(tab, "3", "-14", "41.9")
  top = corners_of(tab, "#scene .top .triangle")[2]
  tab.point_at(css("#scene"), top.x, top.y)
  tab.pointer_down()
  tab.pointer_up()
  tab.click("Too close")
  expect tab.count(css("#scene text")) == 6
  wait(1s)
  expect illegible(tab) == []
}
