// What the tests of several files share.
import json
import random
import test_tabs { BrowserTab, css, open_blank_tab, open_tab, wait }
import ./drawing/shapes { Point }
import ./rules/entries { Entry, Quantity }
import ./rules/examples
import ./rules/figures
import ./rules/sighting { Sighting }
import ./rules/stem { Trunk }
import ./rules/tally { Tally, Tree }

// ## Trees to test with

fn tree(number: tally.Number, sighting: Sighting, girth: stem.Girth) -> Tree {
  Tree { number, sighting, trunk: Trunk { girth, taper: 110, crown: 35 } }
}

// The last of these has no logs.
pub fn three_trees() -> List<Tree> {
  [
    tree(1, Sighting { distance: 2400, tape: :level, top: 419, base: -140 }, 1600),
    tree(2, Sighting { distance: 2000, tape: :slope, top: 500, base: 80 }, 1200),
    tree(7, Sighting { distance: 1500, tape: :level, top: 300, base: -50 }, 450),
  ]
}

// With 5° of error, its top could be straight overhead.
pub fn steep_tree(number: tally.Number) -> Tree {
  tree(number, Sighting { distance: 200, tape: :level, top: 850, base: -140 }, 1600)
}

pub fn first_tree_times(count: Size) -> List<Tree> {
  List.filled_by(count, i => Tree { ..three_trees()[0], number: i + 1 })
}

pub fn tally_text(trees: List<Tree>) -> Text { json.fill(`{"trees":?}`, trees) }

// ## Opening the page

// Opens the page on text that was saved before.
pub fn open_on(survey: Text? = none, tally: Text? = none) -> BrowserTab {
  tab = open_blank_tab()
  if survey is not none { tab.store(:local, "survey", survey) }
  if tally is not none { tab.store(:local, "tally", tally) }
  tab.visit("/")
  tab
}

pub fn open_with_trees(trees: List<Tree>) -> BrowserTab { open_on(tally: tally_text(trees)) }

pub fn open_with_the_three() -> BrowserTab {
  tab = open_tab("/")
  for i in [0, 2, 1] { add_tree(tab, three_trees()[i]) }
  tab
}

pub fn open_touch_screen(width: Int = 390) -> BrowserTab {
  tab = open_blank_tab()
  tab.add_touch_screen()
  tab.resize(width, 844)
  tab.visit("/")
  tab
}

// ## Using it

pub fn enter(tab: BrowserTab, field: Str, typed: Str) {
  tab.type(field, typed)
  tab.press("enter")
}

pub fn sight(tab: BrowserTab, distance: Str, base: Str, top: Str) {
  tab.type("Distance", distance)
  tab.type("Angle to the base", base)
  enter(tab, "Angle to the top", top)
}

// A press that's too long before the next to be half of a double one.
pub fn press(tab: BrowserTab, button: Str) {
  tab.click(button)
  wait(1s)
}

// Types a good number or a bad one, and doesn't leave the field.
pub fn type_somewhere(tab: BrowserTab, entry: Entry, edit dice: random.Rng) {
  number = entry.get(examples.first_survey) + 1 + dice.below(9)
  tab.type(entry.label, if dice.below(3) == 0 { "1x" } else { entry.quantity.write(number) })
}

pub fn add_tree(tab: BrowserTab, added: Tree) {
  read = added.sighting
  tab.click(if read.tape == :level { "On the level" } else { "Along the slope" })
  sight(
    tab,
    Quantity.distance.write(read.distance),
    Quantity.angle.write(read.base),
    Quantity.angle.write(read.top),
  )
  tab.type("Girth at chest height", Quantity.girth.write(added.trunk.girth))
  tab.type("Tree number", "{added.number}")
  press(tab, "Add to tally")
}

// Puts the target's middle `y` pixels from the screen's top, or as near as the page's ends allow.
pub fn scroll_to(tab: BrowserTab, target: Str, y: F64) {
  tab.hover(target)
  box = tab.bounding_box(target)
  tab.scroll_by(target, 0.0, box.y + box.height / 2.0 - y)
}

// Moves a finger from a point in the target. Gives how many pixels the page has scrolled.
pub fn swipe(tab: BrowserTab, target: Str, from: Point, right: F64 = 0.0, down: F64 = 0.0) -> F64 {
  before = tab.bounding_box(target).y
  tab.finger_down(target, from.x, from.y)
  tab.finger_move(target, from.x + right, from.y + down)
  tab.finger_up()
  before - tab.bounding_box(target).y
}

// ## Reading it back

// Reads back a figure such as "1,347.500 m³" as a count of its last decimal place.
pub fn read_figure(text: Str, places: Int) -> Int {
  figures.read_decimal(text.cut(' ').0.replace(",", ""), places) else panic("{text}")
}

pub fn numbers(tab: BrowserTab, selector: Str, places: Int) -> List<Int> {
  tab.texts(css(selector)).map(text => read_figure(text, places))
}

pub fn main_figures(tab: BrowserTab) -> List<Text> {
  tab.texts(css("#height, #volume, #log-count"))
}

// Reads back the corners of a polygon or a polyline.
pub fn corners_of(tab: BrowserTab, selector: Str) -> List<Point> {
  points = tab.attribute(css(selector), "points") else panic("{selector} has no points")
  points.words().list().map(pair => {
    (x, y) = pair.cut(',')
    Point { x: x.to_float() else panic("{pair}"), y: y?.to_float() else panic("{pair}") }
  })
}

pub fn shown_entries(tab: BrowserTab) -> List<Text> {
  Entry.all.map(entry => tab.value(entry.label))
}

pub fn girth(tab: BrowserTab) -> Text { tab.value("Girth at chest height") }

pub fn rot(tab: BrowserTab) -> Text { tab.value("Rot at the foot") }

pub fn message(tab: BrowserTab) -> Text { tab.texts(css("#tally-message")).join("") }

pub fn totals(tab: BrowserTab) -> Text {
  tab.texts(css("#total-trees, #total-logs, #total-volume, #total-range")).join(" | ")
}

pub fn tree_rows(tab: BrowserTab) -> List<Text> {
  tab.texts(css("#trees td:nth-child(-n + 6)")).chunks(6).list().map(row => row.join(" | "))
}

pub fn pile_rows(tab: BrowserTab) -> List<Text> {
  tab.texts(css("#piles td")).chunks(3).list().map(row => row.join(" | "))
}

pub fn saved_texts(tab: BrowserTab) -> List<Text?> {
  [tab.stored(:local, "survey"), tab.stored(:local, "tally")]
}

pub fn saved_trees(tab: BrowserTab) -> List<Tree> {
  text = tab.stored(:local, "tally") else return []
  json.try_decode<Tally>(text)?.trees else panic("the tally can't be read")
}

pub fn running_total(tab: BrowserTab) -> Text { tab.texts(css("#running-total")).join("") }

pub fn saved_numbers(tab: BrowserTab) -> List<Int> {
  saved_trees(tab).map(tree => Int(tree.number))
}

pub fn is_correcting(tab: BrowserTab, number: Int) -> Bool {
  tab.has_text(css("main"), "You're correcting tree {number}.")
    and tab.is_visible("Save tree")
    and not tab.is_visible("Add to tally")
}

pub fn download_lines(tab: BrowserTab) -> List<Text> {
  tab.click("Download CSV")
  files = tab.downloads()
  file = files.last() else panic("nothing was downloaded")
  expect file.name == "tally.csv"
  text = file.text()
  text.lines().map(line => "{line}")
}
