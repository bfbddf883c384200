import json
import random
import test_tabs { BrowserTab, css, open_tab, role, wait }
import ./drawing/shapes { Point }
import ./helpers {
  enter, first_tree_times, is_correcting, message, open_on, open_touch_screen, open_with_trees,
  press, running_total, saved_numbers, saved_texts, saved_trees, scroll_to, shown_entries,
  tally_text, three_trees,
}
import ./rules/examples
import ./rules/sighting { Sighting }
import ./rules/tally { Tree }

with test_tabs

// ## Ways to press

type Hand = mouse | finger

type Means = hand(Hand) | key(Text)

const all_means: List<Means> = [:hand(:mouse), :hand(:finger), :key("enter"), :key("space")]

fn open_for(means: Means) -> BrowserTab {
  if means is :hand(:finger) { open_touch_screen() } else { open_tab("/") }
}

// Where the target's middle is on the screen.
fn spot_of(tab: BrowserTab, target: Str) -> Point {
  tab.hover(target)
  box = tab.bounding_box(target)
  Point { x: box.x + box.width / 2.0, y: box.y + box.height / 2.0 }
}

// Presses whatever is at that spot of the screen.
fn press_spot(tab: BrowserTab, spot: Point, hand: Hand) {
  cover = css(if tab.count(css("dialog")) == 0 { "html" } else { "dialog" })
  box = tab.bounding_box(cover)
  if hand == :finger {
    tab.finger_down(cover, spot.x - box.x, spot.y - box.y)
    tab.finger_up()
  } else {
    tab.point_at(cover, spot.x - box.x, spot.y - box.y)
    tab.pointer_down()
    tab.pointer_up()
  }
}

fn double_press(tab: BrowserTab, target: Str, hand: Hand) {
  spot = spot_of(tab, target)
  for pause in [100ms, 1s] {
    press_spot(tab, spot, hand)
    wait(pause)
  }
}

// She finds the button once, and goes on pressing that spot or key, whatever becomes of it.
fn press_run(tab: BrowserTab, button: Str, means: Means, count: Int, pace: Duration) {
  spot = spot_of(tab, button)
  if means is :key(_) { tab.focus(button) }
  for _ in 0..count {
    match means {
      :hand(hand) => press_spot(tab, spot, hand)
      :key(key) => tab.press(key)
    }

    wait(pace)
  }
}

fn tallied(tab: BrowserTab) -> (List<Int>, List<Text>) {
  (saved_numbers(tab), tab.texts(css("#total-logs, #total-volume")))
}

// ## A double press acts once

fn correct_the_rot(tab: BrowserTab) {
  press(tab, "Add to tally")
  press(tab, "Open tree 1")
  tab.type("Rot at the foot", "2.5")
}

fn expect_saved_once(tab: BrowserTab) {
  expect running_total(tab) == "Tally: 1 tree, 4 logs, 2.260 m³" and message(tab) == "Saved tree 1."
}

test "a double click or tap on “Save tree” saves it, and adds none" {
  hand = each(Hand.mouse, Hand.finger)
  tab = if hand == :mouse { open_tab("/") } else { open_touch_screen(1024) }
  correct_the_rot(tab)
  double_press(tab, "Save tree", hand)
  expect_saved_once(tab)
}

test "Enter that's pressed twice or held in “Tree number” saves the tree, and adds none" {
  tab = open_tab("/")
  correct_the_rot(tab)
  tab.focus("Tree number")
  tab.key_down("enter")
  if each(false, true) {
    for _ in 0..3 {
      wait(600ms)
      tab.key_repeat("enter")
    }
  } else {
    tab.key_up("enter")
    wait(490ms)
    tab.key_down("enter")
  }

  tab.key_up("enter")
  expect_saved_once(tab)
}

test "a double click on “Add to tally” adds one tree, and a press a second later adds another" {
  tab = open_tab("/")
  tab.type("Rot at the foot", "2.5")
  tab.double_click("Add to tally")
  expect running_total(tab) == "Tally: 1 tree, 4 logs, 2.260 m³"
  wait(1s)
  tab.click("Add to tally")
  expect helpers.totals(tab) == "2 | 9 | 4.955 m³ | 4.836 to 5.085"
}

test "a double press on “Open” opens the tree with its own entries" {
  set_time_limit(120s)
  (hand, y) = each((Hand.finger, 570.0), (:finger, 720.0), (:mouse, 570.0), (:mouse, 720.0))
  tab = open_for(:hand(hand))
  if hand == :mouse { tab.resize(860, 844) }
  press(tab, "Add to tally")
  scroll_to(tab, "Open tree 1", y)
  double_press(tab, "Open tree 1", hand)
  expect is_correcting(tab, 1) and shown_entries(tab)[..4] == ["24", "41.9", "-14", "160"]

  tab.type("Rot at the foot", "2.5")
  tab.click("Save tree")
  expect tab.texts(css("#trees td"))[1..5] == ["160 cm", "27.52 m", "4", "2.260 m³"]
}

test "quick presses on “Add to tally” or “Remove” still act once" {
  tab = open_tab("/")
  press_run(tab, "Add to tally", :hand(:mouse), 3, 400ms)
  expect tallied(tab).0 == [1]
  wait(1s)
  for _ in 0..2 { press(tab, "Add to tally") }
  press_run(tab, "Remove tree 1", :hand(:mouse), 2, 100ms)
  expect tallied(tab) == ([2, 3], ["10", "5.390 m³"])
}

test "a quick press on another button counts" {
  tab = open_tab("/")
  for button in ["Too close", "Undo", "Redo"] { tab.click(button) }
  expect tab.value("Distance") == "7" and tab.is_disabled("Redo")
}

// Every kind of button is on this page or in one of its questions, and Undo and Redo have two
// steps.
fn fill_the_page(tab: BrowserTab) {
  tab.store(:local, "survey", none)
  tab.store(:local, "tally", tally_text(three_trees()[..2]))
  tab.store(:local, "tally.unread", "garbage")
  tab.reload()
  for crown in 1..=4 { enter(tab, "Crown", "{crown}") }
  for _ in 0..2 { press(tab, "Undo") }
}

// Each of these ends in a button, after any presses that it takes to reach it.
const ways_to_buttons: List<List<Text>> = [
  ["Base below eye"], ["Base above eye"], ["Too close"], ["Undo"], ["Redo"], ["Start over"],
  ["On the level"], ["Along the slope"], ["Slender"], ["Average"], ["Stout"], ["Add to tally"],
  ["Download the tally's text"], ["Discard it"], ["Discard it", "Discard"], ["Remove: 4.10 m"],
  ["Remove: 4.70 m"], ["Remove: 5.30 m"], ["Download CSV"], ["Clear the tally"],
  ["Clear the tally", "Clear"], ["Clear the tally", "Keep"], ["Open tree 1"], ["Open tree 2"],
  ["Open tree 2", "Save tree"], ["Open tree 2", "Cancel"], ["Remove tree 1"], ["Remove tree 2"],
]

test "the tests of double presses leave out no button" {
  tab = open_tab("/")
  fill_the_page(tab)
  expect tab.count(role(:button)) == ways_to_buttons.count(way => way.size == 1)
}

// Each press of these takes a step, as the next section checks.
fn is_undo_or_redo(way: [Text]) -> Bool { way == ["Undo"] or way == ["Redo"] }

fn expect_no_change(tab: BrowserTab, second_half: fn()) {
  before = (saved_texts(tab), tab.stored_keys(:local), tab.count(css("dialog")))
  second_half()
  wait(1s)
  expect (saved_texts(tab), tab.stored_keys(:local), tab.count(css("dialog"))) == before
}

test "the second half of a double click or tap changes nothing, on any button but Undo and Redo" {
  set_time_limit(480s)
  hand = each(Hand.mouse, Hand.finger)
  tab = open_for(:hand(hand))
  var dice = random.new(9)
  for way in ways_to_buttons {
    if is_undo_or_redo(way) { continue }
    tab.resize([390, 600, 860, 1024, 1280][dice.below(5)], 844)
    fill_the_page(tab)
    button = way[way.size - 1]
    for earlier in way[..way.size - 1] { press(tab, earlier) }
    scroll_to(tab, button, 40.0 + 700.0 * dice.float())
    spot = spot_of(tab, button)
    press_spot(tab, spot, hand)
    wait(Duration.from_ms(dice.below(500)))

    // A hand never comes down on just the same spot.
    nearby = spot.moved(20.0 * dice.float() - 10.0, 20.0 * dice.float() - 10.0)
    expect_no_change(tab, () => press_spot(tab, nearby, hand))
  }
}

test "a key changes nothing more if it's held, or pressed again on any button but Undo and Redo" {
  set_time_limit(480s)
  (key, is_held) = each(("enter", false), ("enter", true), ("space", false))
  tab = open_tab("/")
  var dice = random.new(10)
  for way in ways_to_buttons {
    if is_undo_or_redo(way) and not is_held { continue }
    fill_the_page(tab)
    for earlier in way[..way.size - 1] { press(tab, earlier) }
    tab.focus(way[way.size - 1])
    if is_held { tab.key_down(key) } else { tab.press(key) }
    expect_no_change(tab, () => {
      for _ in 0..3 {
        wait(Duration.from_ms(dice.below(if is_held { 2000 } else { 500 })))
        if is_held { tab.key_repeat(key) } else { tab.press(key) }
      }

      if is_held { tab.key_up(key) }
    })
  }
}

// The page scrolls under this one, so the second half may land on any of the tree's controls.
test "the second half of a double press on “Open” changes nothing, from any height on the screen" {
  set_time_limit(480s)
  (hand, width) = each((Hand.finger, 390), (:mouse, 860))
  tab = open_for(:hand(hand))
  tab.resize(width, 844)
  press(tab, "Add to tally")
  for y in 30..844 by 30 {
    scroll_to(tab, "Open tree 1", F64(y))
    spot = spot_of(tab, "Open tree 1")
    press_spot(tab, spot, hand)
    wait(250ms)
    expect_no_change(tab, () => press_spot(tab, spot, hand))
    press(tab, "Cancel")
  }
}

// ## Undo and Redo count every press

test "three quick presses of Undo bring back three trees, and two of Redo remove two" {
  set_time_limit(240s)
  (means, pace) = (all_means[each(0..4)], each(400ms, 100ms))
  tab = open_for(means)
  for _ in 0..4 { press(tab, "Add to tally") }
  for number in [4, 3, 2] { press(tab, "Remove tree {number}") }
  press_run(tab, "Undo", means, 3, pace)
  wait(1s)
  expect tallied(tab) == ([1, 2, 3, 4], ["20", "10.780 m³"])
  press_run(tab, "Redo", means, 2, pace)
  expect tallied(tab) == ([1, 2], ["10", "5.390 m³"])
}

test "a double click on Undo or Redo takes two steps" {
  tab = open_tab("/")
  typed = [("Distance", "20"), ("Taper", "2"), ("Crown", "20")]
  for (field, text) in typed { enter(tab, field, text) }
  tab.double_click("Undo")
  expect typed.map(((field, _)) => tab.value(field)) == ["20", "1.1", "35"]
  expect tab.texts(css("#height, #volume")) == ["22.93 m", "2.434 m³"]
  wait(1s)
  tab.double_click("Redo")
  expect typed.map(((field, _)) => tab.value(field)) == ["20", "2", "20"]
}

test "ten quick presses of Undo or Redo take the three steps that there are, and do no more" {
  set_time_limit(120s)
  means = each(Means.hand(:mouse), Means.key("enter"))
  tab = open_tab("/")
  enter(tab, "Girth at chest height", "200")
  for _ in 0..2 { press(tab, "Add to tally") }
  press_run(tab, "Undo", means, 10, 200ms)
  expect tab.is_visible("The tally is empty.") and tab.is_disabled("Undo")
  expect tab.value("Girth at chest height") == "160"
  wait(1s)
  press_run(tab, "Redo", means, 10, 200ms)
  expect tallied(tab).0 == [1, 2] and tab.texts(css("#total-volume")) == ["9.248 m³"]
  expect tab.value("Girth at chest height") == "200" and tab.is_disabled("Redo")
}

fn page_top(tab: BrowserTab) -> F64 { tab.bounding_box(css("html")).y }

test "once there's no step left, Space doesn't scroll the page until she presses something else" {
  set_time_limit(120s)
  pace = each(200ms, 1s)
  tab = open_tab("/")
  press(tab, "Stout")
  for button in ["Undo", "Redo"] {
    press_run(tab, button, :key("space"), 4, pace)
    expect tab.is_disabled(button) and page_top(tab) == 0.0
  }

  press_run(tab, "Undo", :hand(:mouse), 1, 1s)
  tab.press("space")
  wait(1s)
  expect page_top(tab) < 0.0
}

test "a key that's held down on Undo takes one step" {
  set_time_limit(120s)
  key = each("enter", "space")
  tab = open_tab("/")
  for _ in 0..4 { press(tab, "Add to tally") }
  tab.focus("Undo")
  tab.key_down(key)
  for _ in 0..20 {
    wait(100ms)
    tab.key_repeat(key)
  }

  tab.key_up(key)
  expect tallied(tab) == ([1, 2, 3], ["15", "8.085 m³"])
}

fn entries_and_trees(tab: BrowserTab) -> (List<Text>, List<Tree>) {
  (shown_entries(tab), saved_trees(tab))
}

// Takes a step of each kind, and returns what the page held at the start and after each one.
fn make_history(tab: BrowserTab) -> List<(List<Text>, List<Tree>)> {
  var states = List.filled(1, entries_and_trees(tab))
  for button in [
    "Stout", "Add to tally", "Too close", "Add to tally", "Open tree 1", "Slender", "Save tree",
    "Remove tree 2", "Start over", "Base above eye",
  ] {
    press(tab, button)
    states.push(entries_and_trees(tab))
  }

  states
}

test "runs of presses on Undo and Redo take a step for each, as far as there are steps" {
  set_time_limit(240s)
  (width, hand) = each((1280, Hand.mouse), (600, :mouse), (390, :finger))
  tab = open_for(:hand(hand))
  tab.resize(width, 844)
  states = make_history(tab)
  scroll_to(tab, "Undo", 400.0)
  last = states.size - 1
  var dice = random.new(width), at: Int = last
  for _ in 0..30 {
    is_back = at == last or (at > 0 and dice.below(2) == 0)
    means = [Means.hand(hand), Means.key("enter"), Means.key("space")][dice.below(3)]
    (count, pace) = (1 + dice.below(8), Duration.from_ms(dice.below(700)))
    press_run(tab, if is_back { "Undo" } else { "Redo" }, means, count, pace)
    at = if is_back { max(at - count, 0) } else { min(at + count, last) }
    expect entries_and_trees(tab) == states[at] and page_top(tab) == 0.0
    expect (tab.is_disabled("Undo"), tab.is_disabled("Redo")) == (at == 0, at == last)
  }
}

// On a phone, the examples are just above Undo and Redo, and "Start over" is beside Redo.
fn open_with_steps_both_ways() -> BrowserTab {
  tab = open_touch_screen()
  for crown in 1..=6 { enter(tab, "Crown", "{crown}") }
  for _ in 0..2 { press(tab, "Undo") }
  scroll_to(tab, "Undo", 400.0)
  tab
}

// Presses 4 px inside one button, at the point that's nearest to another's middle.
fn press_beside(tab: BrowserTab, button: Str, neighbor: Str, hand: Hand) {
  (box, other) = (tab.bounding_box(button), tab.bounding_box(neighbor))
  x = (other.x + other.width / 2.0).clamp(box.x + 4.0, box.x + box.width - 4.0)
  y = (other.y + other.height / 2.0).clamp(box.y + 4.0, box.y + box.height - 4.0)
  press_spot(tab, Point { x, y }, hand)
  wait(200ms)
}

test "a quick press that strays from Undo or Redo counts on the other, but on no other button" {
  set_time_limit(120s)
  hand = each(Hand.mouse, Hand.finger)
  tab = open_with_steps_both_ways()
  for (button, neighbor, crown) in [
    ("Undo", "Redo", "3"), ("Redo", "Undo", "4"), ("Undo", "Redo", "3"),
    ("Redo", "Start over", "4"), ("Start over", "Redo", "4"), ("Redo", "Start over", "5"),
    ("Redo", "Start over", "6"), ("Redo", "Start over", "6"), ("Start over", "Redo", "6"),
    ("Redo", "Undo", "6"), ("Undo", "Redo", "5"),
  ] {
    press_beside(tab, button, neighbor, hand)
    expect tab.value("Crown") == crown
  }
}

test "a second half that lands on Undo or Redo does nothing, and the presses after it count" {
  set_time_limit(120s)
  means = all_means[each(0..4)]
  (button, crown) = each(("Undo", "2"), ("Redo", "6"))
  tab = open_with_steps_both_ways()
  before = saved_texts(tab)

  // This example is showing already, so it makes no step and leaves those of Redo.
  example = "Base below eye"
  match means {
    :hand(hand) => {
      press_beside(tab, example, button, hand)
      press_beside(tab, button, example, hand)
    }
    :key(_) => for pressed in [example, button] { press_run(tab, pressed, means, 1, 200ms) }
  }

  expect saved_texts(tab) == before
  press_run(tab, button, means, 2, 200ms)
  expect tab.value("Crown") == crown
}

// ## So do the buttons for paging

test "quick presses on “Next page” each turn a page" {
  set_time_limit(120s)
  tab = open_with_trees(first_tree_times(100))
  wait(1s)
  if each(false, true) {
    tab.double_click("Next page")
  } else {
    for _ in 0..2 { tab.press_in("Next page", "enter") }
  }

  expect tab.texts(css("#trees td:first-child"))[0] == "51"
}

test "the list of logs turns a page at each quick press too" {
  set_time_limit(120s)
  var survey = examples.first_survey
  survey.sighting = Sighting { distance: 8000, tape: :level, base: 0, top: 450 }
  survey.trunk.taper = 0
  survey.mill.lengths = [100]
  tab = open_on(survey: json.encode(survey))
  tab.double_click("Next page")
  expect tab.texts(css(".logs td:first-child"))[0] == "51"
}
