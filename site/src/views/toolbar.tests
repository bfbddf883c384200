import random
import test_tabs { BrowserTab, css, open_tab, wait }
import ../drawing/shapes { Point }
import ../helpers {
  Hand, enter, open_touch_screen, press, press_spot, saved_texts, saved_trees, scroll_to,
  shown_entries, spot_of,
}
import ../rules/tally { Tree }

with test_tabs

fn height(tab: BrowserTab) -> Text { tab.texts(css("#height")).join("") }

test "an example changes the sighting, and leaves the girth and the mill alone" {
  tab = open_tab("/")
  tab.type("Girth at chest height", "200")
  tab.click("Base above eye")
  expect (tab.value("Angle to the base"), height(tab)) == ("9", "27.48 m")
  tab.click("Too close")
  expect tab.texts(css("dd.doubt b"))[0] == "25.71 to 29.54"
  expect tab.value("Girth at chest height") == "200"
}

test "a number is undone as a whole, however many keys it took" {
  tab = open_tab("/")
  expect tab.is_disabled("Undo") and tab.is_disabled("Redo")
  tab.type("Distance", "1")
  tab.type("Distance", "12")
  tab.click("Undo")
  expect (tab.value("Distance"), height(tab)) == ("24", "27.52 m")
  expect tab.is_disabled("Undo")
  tab.click("Redo")
  expect height(tab) == "13.76 m"
}

test "choosing the same thing twice is one step, and starting over can be undone" {
  tab = open_tab("/")
  for _ in 0..2 { press(tab, "Too close") }
  tab.click("Start over")
  expect tab.value("Distance") == "24"
  press(tab, "Undo")
  expect tab.value("Distance") == "7"
  tab.click("Undo")
  expect tab.is_disabled("Undo")
}

test "Undo never takes back another tab's work" {
  (tab, other) = (open_tab("/"), open_tab("/"))
  tab.click("Too close")
  other.click("Stout")
  expect (tab.value("Distance"), tab.value("Taper")) == ("7", "1.7")
  expect tab.is_disabled("Undo")
}

// Without that word, "Base above eye" reads as a setting for her own tree.
test "on a phone too, the examples are called examples" {
  tab = open_tab("/")
  tab.resize(360, 740)
  expect tab.is_visible("Examples")
}

test "a quick press on another button counts" {
  tab = open_tab("/")
  for button in ["Too close", "Undo", "Redo"] { tab.click(button) }
  expect tab.value("Distance") == "7" and tab.is_disabled("Redo")
}

type Means = hand(Hand) | key(Text)

const all_means: List<Means> = [:hand(:mouse), :hand(:finger), :key("enter"), :key("space")]

fn open_for(means: Means) -> BrowserTab {
  if means is :hand(:finger) { open_touch_screen() } else { open_tab("/") }
}

// She finds the button once, and goes on pressing that spot or key, whatever becomes of it.
fn press_run(tab: BrowserTab, button: Str, means: Means, count: Int, pace: Duration) {
  spot = spot_of(tab, button)
  if means is :key(_) { tab.focus(button) }
  for _ in 0..count {
    match means {
      :hand(hand) => press_spot(tab, spot, hand)
      :key(key) => tab.press(key)
    }

    wait(pace)
  }
}

fn tallied(tab: BrowserTab) -> (List<Int>, List<Text>) {
  (saved_trees(tab).map(tree => Int(tree.number)), tab.texts(css("#total-logs, #total-volume")))
}

test "three quick presses of Undo bring back three trees, and two of Redo remove two" {
  set_time_limit(240s)
  (means, pace) = (all_means[each(0..4)], each(400ms, 100ms))
  tab = open_for(means)
  for _ in 0..4 { press(tab, "Add to tally") }
  for number in [4, 3, 2] { press(tab, "Remove tree {number}") }
  press_run(tab, "Undo", means, 3, pace)
  wait(1s)
  expect tallied(tab) == ([1, 2, 3, 4], ["20", "10.780 m³"])
  press_run(tab, "Redo", means, 2, pace)
  expect tallied(tab) == ([1, 2], ["10", "5.390 m³"])
}

test "a double click on Undo or Redo takes two steps" {
  tab = open_tab("/")
  typed = [("Distance", "20"), ("Taper", "2"), ("Crown", "20")]
  for (field, text) in typed { enter(tab, field, text) }
  tab.double_click("Undo")
  expect typed.map(((field, _)) => tab.value(field)) == ["20", "1.1", "35"]
  expect tab.texts(css("#height, #volume")) == ["22.93 m", "2.434 m³"]
  wait(1s)
  tab.double_click("Redo")
  expect typed.map(((field, _)) => tab.value(field)) == ["20", "2", "20"]
}

test "ten quick presses of Undo or Redo take the three steps that there are, and do no more" {
  set_time_limit(120s)
  means = each(Means.hand(:mouse), Means.key("enter"))
  tab = open_tab("/")
  enter(tab, "Girth at chest height", "200")
  for _ in 0..2 { press(tab, "Add to tally") }
  press_run(tab, "Undo", means, 10, 200ms)
  expect tab.is_visible("The tally is empty.") and tab.is_disabled("Undo")
  expect tab.value("Girth at chest height") == "160"
  wait(1s)
  press_run(tab, "Redo", means, 10, 200ms)
  expect tallied(tab).0 == [1, 2] and tab.texts(css("#total-volume")) == ["9.248 m³"]
  expect tab.value("Girth at chest height") == "200" and tab.is_disabled("Redo")
}

fn page_top(tab: BrowserTab) -> F64 { tab.bounding_box(css("html")).y }

test "once there's no step left, Space doesn't scroll the page until she presses something else" {
  set_time_limit(120s)
  pace = each(200ms, 1s)
  tab = open_tab("/")
  press(tab, "Stout")
  for button in ["Undo", "Redo"] {
    press_run(tab, button, :key("space"), 4, pace)
    expect tab.is_disabled(button) and page_top(tab) == 0.0
  }

  press_run(tab, "Undo", :hand(:mouse), 1, 1s)
  tab.press("space")
  wait(1s)
  expect page_top(tab) < 0.0
}

test "a key that's held down on Undo takes one step" {
  set_time_limit(120s)
  key = each("enter", "space")
  tab = open_tab("/")
  for _ in 0..4 { press(tab, "Add to tally") }
  tab.focus("Undo")
  tab.key_down(key)
  for _ in 0..20 {
    wait(100ms)
    tab.key_repeat(key)
  }

  tab.key_up(key)
  expect tallied(tab) == ([1, 2, 3], ["15", "8.085 m³"])
}

test "quick presses on “Add to tally” or “Remove” still act once" {
  tab = open_tab("/")
  press_run(tab, "Add to tally", :hand(:mouse), 3, 400ms)
  expect tallied(tab).0 == [1]
  wait(1s)
  for _ in 0..2 { press(tab, "Add to tally") }
  press_run(tab, "Remove tree 1", :hand(:mouse), 2, 100ms)
  expect tallied(tab) == ([2, 3], ["10", "5.390 m³"])
}

fn entries_and_trees(tab: BrowserTab) -> (List<Text>, List<Tree>) {
  (shown_entries(tab), saved_trees(tab))
}

// Takes a step of each kind, and returns what the page held at the start and after each one.
fn make_history(tab: BrowserTab) -> List<(List<Text>, List<Tree>)> {
  var states = List.filled(1, entries_and_trees(tab))
  for button in [
    "Stout", "Add to tally", "Too close", "Add to tally", "Open tree 1", "Slender", "Save tree",
    "Remove tree 2", "Start over", "Base above eye",
  ] {
    press(tab, button)
    states.push(entries_and_trees(tab))
  }

  states
}

test "runs of presses on Undo and Redo take a step for each, as far as there are steps" {
  set_time_limit(240s)
  (width, hand) = each((1280, Hand.mouse), (600, :mouse), (390, :finger))
  tab = open_for(:hand(hand))
  tab.resize(width, 844)
  states = make_history(tab)
  scroll_to(tab, "Undo", 400.0)
  last = states.size - 1
  var dice = random.new(width), at: Int = last
  for _ in 0..30 {
    is_back = at == last or (at > 0 and dice.below(2) == 0)
    means = [Means.hand(hand), Means.key("enter"), Means.key("space")][dice.below(3)]
    (count, pace) = (1 + dice.below(8), Duration.from_ms(dice.below(700)))
    press_run(tab, if is_back { "Undo" } else { "Redo" }, means, count, pace)
    at = if is_back { max(at - count, 0) } else { min(at + count, last) }
    expect entries_and_trees(tab) == states[at] and page_top(tab) == 0.0
    expect (tab.is_disabled("Undo"), tab.is_disabled("Redo")) == (at == 0, at == last)
  }
}

// On a phone, the examples are just above Undo and Redo, and "Start over" is beside Redo.
fn open_with_steps_both_ways() -> BrowserTab {
  tab = open_touch_screen()
  for crown in 1..=6 { enter(tab, "Crown", "{crown}") }
  for _ in 0..2 { press(tab, "Undo") }
  scroll_to(tab, "Undo", 400.0)
  tab
}

// Presses 4 px inside one button, at the point that's nearest to another's middle.
fn press_beside(tab: BrowserTab, button: Str, neighbor: Str, hand: Hand) {
  (box, other) = (tab.bounding_box(button), tab.bounding_box(neighbor))
  x = (other.x + other.width / 2.0).clamp(box.x + 4.0, box.x + box.width - 4.0)
  y = (other.y + other.height / 2.0).clamp(box.y + 4.0, box.y + box.height - 4.0)
  press_spot(tab, Point { x, y }, hand)
  wait(200ms)
}

test "a quick press that strays from Undo or Redo counts on the other, but on no other button" {
  set_time_limit(120s)
  hand = each(Hand.mouse, Hand.finger)
  tab = open_with_steps_both_ways()
  for (button, neighbor, crown) in [
    ("Undo", "Redo", "3"), ("Redo", "Undo", "4"), ("Undo", "Redo", "3"),
    ("Redo", "Start over", "4"), ("Start over", "Redo", "4"), ("Redo", "Start over", "5"),
    ("Redo", "Start over", "6"), ("Redo", "Start over", "6"), ("Start over", "Redo", "6"),
    ("Redo", "Undo", "6"), ("Undo", "Redo", "5"),
  ] {
    press_beside(tab, button, neighbor, hand)
    expect tab.value("Crown") == crown
  }
}

test "a second half that lands on Undo or Redo does nothing, and the presses after it count" {
  set_time_limit(120s)
  means = all_means[each(0..4)]
  (button, crown) = each(("Undo", "2"), ("Redo", "6"))
  tab = open_with_steps_both_ways()
  before = saved_texts(tab)

  // This example is showing already, so it makes no step and leaves those of Redo.
  example = "Base below eye"
  match means {
    :hand(hand) => {
      press_beside(tab, example, button, hand)
      press_beside(tab, button, example, hand)
    }
    :key(_) => for pressed in [example, button] { press_run(tab, pressed, means, 1, 200ms) }
  }

  expect saved_texts(tab) == before
  press_run(tab, button, means, 2, 200ms)
  expect tab.value("Crown") == crown
}
