import test_tabs { BrowserTab, css, open_tab, wait }
import ../helpers { corners_of, open_touch_screen, sight, swipe }

with test_tabs

// With the base at eye level and the top at 45°, 21.6 m and the 1.6 m of the surveyor fill the
// scene's 424 units. So the tree is 394.8 units tall, and as far away.
const tree_units = 394.76

fn open_scene() -> BrowserTab {
  tab = open_tab("/")
  tab.resize(1280, 1000)
  sight(tab, "21.6", "0", "45")
  tab
}

// Presses on a corner of the upper triangle, and moves the pointer without letting go.
fn pull(tab: BrowserTab, grip: Grip, dx: F64, dy: F64) {
  corner = corners_of(tab, "#scene .top .triangle")[
    match grip {
      :eye => 0
      :base => 1
      :top => 2
    }
  ]
  tab.point_at(css("#scene"), corner.x, corner.y)
  tab.pointer_down()
  tab.point_at(css("#scene"), corner.x + dx, corner.y + dy)
}

fn readings(tab: BrowserTab) -> List<Text> {
  [tab.value("Distance"), tab.value("Angle to the base"), tab.value("Angle to the top")]
}

test "dragging the top changes only its angle, as one step to undo" {
  tab = open_scene()
  pull(tab, :top, 30.0, tree_units / 2.0)
  tab.pointer_up()
  expect readings(tab) == ["21.6", "0", "26.6"]
  tab.click("Undo")
  expect readings(tab) == ["21.6", "0", "45"]
}

test "the base can be dragged above eye level" {
  tab = open_scene()
  pull(tab, :base, 0.0, -tree_units / 2.0)
  expect readings(tab) == ["21.6", "26.6", "45"]
  expect tab.texts(css("#height")) == ["10.78 m"]
}

test "when the surveyor is dragged, the tree stays put and the angles change" {
  tab = open_scene()
  top = corners_of(tab, "#scene .top .triangle")[2]
  pull(tab, :eye, 0.0, -tree_units / 2.0)
  expect readings(tab) == ["21.6", "-26.6", "26.6"]
  now = corners_of(tab, "#scene .top .triangle")[2]
  expect now.x.is_near(top.x, 1.0) and now.y.is_near(top.y, 1.0)

  // Once she's let go, the tree grows to fill the scene again.
  tab.pointer_up()
  wait(1s)
  expect corners_of(tab, "#scene .base .triangle")[2].y == 464.0
}

test "the surveyor stays in view when she's dragged far down the slope" {
  tab = open_scene()
  pull(tab, :eye, 0.0, tree_units / 2.0)
  expect readings(tab) == ["21.6", "26.6", "56.3"]
  expect corners_of(tab, "#scene .top .triangle")[0].y < 500.0
}

test "the top can't be dragged through the ground" {
  tab = open_scene()
  pull(tab, :top, 0.0, tree_units + 40.0)
  tab.pointer_up()
  expect readings(tab) == ["21.6", "0", "45"]
}

test "Escape calls off a drag, and the rest of it does nothing" {
  tab = open_scene()
  pull(tab, :top, 0.0, 100.0)
  tab.press("escape")
  tab.point_at(css("#scene"), 400.0, 300.0)
  tab.pointer_up()
  expect readings(tab) == ["21.6", "0", "45"]
}

test "a drag on the scenery does nothing" {
  tab = open_scene()
  tab.point_at(css("#scene"), 100.0, 100.0)
  tab.pointer_down()
  tab.point_at(css("#scene"), 200.0, 300.0)
  tab.pointer_up()
  expect readings(tab) == ["21.6", "0", "45"]
}

test "a second finger doesn't take over a drag" {
  tab = open_scene()
  [eye, _, top] = corners_of(tab, "#scene .top .triangle")[..] else panic("that's no triangle")
  tab.finger_down(css("#scene"), top.x, top.y)
  tab.finger_down(css("#scene"), eye.x, eye.y, finger: 2)
  tab.finger_move(css("#scene"), eye.x, eye.y - 100.0, finger: 2)
  tab.finger_up(finger: 2)
  tab.finger_move(css("#scene"), top.x, top.y + tree_units / 2.0)
  tab.finger_up()
  expect readings(tab) == ["21.6", "0", "26.6"]
}

test "dragging the surveyor toward the tree shortens the distance and steepens the top" {
  tab = open_scene()
  pull(tab, :eye, tree_units / 2.0, 0.0)
  expect readings(tab) == ["10.8", "0", "63.4"]
}

test "the base's ring moves the base, even if the tree is drawn small" {
  tab = open_scene()
  sight(tab, "60", "-1", "2")
  base = corners_of(tab, "#scene .base .triangle")[2]
  tab.point_at(css("#scene"), base.x, base.y)
  tab.pointer_down()
  tab.point_at(css("#scene"), base.x, base.y + 9.0)
  expect readings(tab) == ["60", "-2", "2"]
}

test "however crowded the scene is, a press in the middle of a ring takes hold of that ring" {
  set_time_limit(120s)
  tab = open_scene()

  // Far and near, with the tree above eye level, across it and below it.
  for (distance, base, top) in [
    ("200", "0", "1"), ("100", "20", "22"), ("60", "-31", "-29"), ("24", "-14", "41.9"),
    ("2", "-30", "86"), ("1", "-88", "0"), ("1", "-88", "-60"), ("1", "20", "88"),
  ] {
    sight(tab, distance, base, top)
    wait(1s)
    for grip in Grip.all {
      ring = css(".handle.{grip.name} .ring")
      middle = ["cx", "cy"].map(name => tab.attribute(ring, name)?.to_float() else panic("{name}"))
      tab.point_at(css("#scene"), middle[0], middle[1])
      tab.pointer_down()
      expect tab.count(css(".handle.{grip.name}.held")) == 1
      tab.pointer_up()
    }
  }
}

test "on a phone, a swipe from the sky scrolls the page" {
  tab = open_touch_screen()
  expect swipe(tab, css("#scene"), Point { x: 200.0, y: 150.0 }, down: -300.0) > 50.0
  expect tab.texts(css("#height")) == ["27.52 m"] and tab.is_disabled("Undo")
}

test "on a phone, a swipe from the top's ring lowers the top, and the page stays where it is" {
  tab = open_touch_screen()

  // The page has to be able to scroll that way.
  tab.scroll_by(css("h1"), 0.0, 100.0)
  expect swipe(tab, css("#scene"), corners_of(tab, "#scene .top .triangle")[2], down: 166.0) == 0.0
  expect readings(tab) == ["24", "-14", "24.2"]
}

test "a second finger on the sky doesn't scroll the page from under a drag" {
  tab = open_touch_screen()
  top = corners_of(tab, "#scene .top .triangle")[2]
  tab.finger_down(css("#scene"), top.x, top.y)
  tab.finger_down(css("#scene"), 200.0, 200.0, finger: 2)
  tab.finger_move(css("#scene"), 200.0, 20.0, finger: 2)
  tab.finger_up(finger: 2)
  tab.finger_move(css("#scene"), top.x, top.y + 166.0)
  tab.finger_up()
  expect readings(tab) == ["24", "-14", "24.2"]
}

// The middles of the elements that match, in the scene's units.
fn middles(tab: BrowserTab, selector: Str) -> List<Point> {
  scene = tab.bounding_box(css("#scene"))
  tab.bounding_boxes(css(selector)).map(box => Point {
    x: (box.x + box.width / 2.0 - scene.x) * scene_width / scene.width,
    y: (box.y + box.height / 2.0 - scene.y) * scene_width / scene.width,
  })
}

// The short tree makes the surveyor far larger than her ring.
test "a swipe drags if it starts on the surveyor or a ring, and scrolls from anywhere else" {
  set_time_limit(240s)
  tab = open_touch_screen()
  (distance, base, top) = each(("24", "-14", "41.9"), ("30", "-40", "-5"), ("3", "-28", "15"))
  sight(tab, distance, base, top)
  tab.scroll_by(css("#scene"), 0.0, -2000.0)

  grips = middles(tab, ".handle .ring, .surveyor .helmet, .surveyor .jacket, .surveyor .legs")
  grid =
    List.filled_by(12, i => Point { x: 30.0 + F64(i % 4) * 260.0, y: 20.0 + F64(i / 4) * 240.0 })
  others = (grid + middles(tab, "#scene text, #scene .piece.log")).filter(
    point => grips.all(grip => (grip.x - point.x).hypot(grip.y - point.y) > 70.0)
  )
  expect others.size >= 12

  for point in others {
    expect swipe(tab, css("#scene"), point, down: -150.0) > 20.0
      and readings(tab) == [distance, base, top]
    tab.scroll_by(css("#scene"), 0.0, -2000.0)
  }

  for point in grips {
    expect swipe(tab, css("#scene"), point, down: -60.0) == 0.0
      and readings(tab) != [distance, base, top]
    tab.click("Undo")
    wait(1s)
  }
}
