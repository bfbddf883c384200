import json
import random
import test_tabs { BrowserTab, css, open_tab }
import ./helpers {
  enter, main_figures, message, numbers, open_on, open_touch_screen, press, running_total,
  saved_texts, shown_entries, sight,
}
import ./rules/figures
import ./rules/mill { Mill }
import ./rules/sighting { Sighting }
import ./rules/stem { Trunk }
import ./rules/survey { Survey }

with test_tabs

test "the first visit shows a tree that's already measured" {
  tab = open_tab("/")
  expect main_figures(tab) == ["27.52 m", "2.695 m³", "5"]
  expect tab.is_visible("50.9 cm across, 1.3 m up")
}

test "the example in README.md is just as the page shows it" {
  tab = open_tab("/")
  sight(tab, "20", "-10", "45")
  enter(tab, "Girth at chest height", "140")
  expect main_figures(tab) == ["23.53 m", "1.791 m³", "4"]
  expect tab.texts(css(".logs td:nth-child(2)")) == ["5.30 m", "5.30 m", "4.10 m", "4.10 m"]
  expect tab.texts(css("#account dd")) == ["30 cm", "1,880 cm", "40 cm", "403 cm", "2,353 cm"]
  expect tab.texts(css("dd.doubt"))[..2]
    == ["22.48 to 24.60 with 1.0° of error", "1.738 to 1.831 with 1.0° of error"]

  press(tab, "Add to tally")
  expect message(tab) == "Added tree 1 to the tally."
  tab.type("Girth at chest height", "180")
  tab.type("Rot at the foot", "2.5")
  press(tab, "Add to tally")
  expect running_total(tab) == "Tally: 2 trees, 8 logs, 4.502 m³"
}

test "the page fits a phone" {
  tab = open_tab("/")
  tab.resize(360, 740)
  expect not tab.overflows_horizontally(css("html"))
  expect not tab.overflows_horizontally(css(".logs"))
}

// A touch screen has larger words and buttons than a narrow window.
test "the page and its drawing fit a touch screen of any usual width" {
  set_time_limit(120s)
  tab = open_touch_screen()
  for width in [360, 320, 375, 390, 430, 768] {
    tab.resize(width, 740)
    scene = tab.bounding_box(css("#scene"))
    expect scene.x + scene.width <= F64(width)
    expect not tab.overflows_horizontally(css("html"))
  }
}

test "a phone shows every word that a wide screen does, but for each log's place" {
  tab = open_tab("/")
  wording = css("main :not(:has(*), :is(th, td):nth-child(3), :is(th, td):nth-child(3) *)")
  wide = tab.texts(wording)
  expect wide.has("Minimum narrow end")
  tab.resize(360, 740)
  narrow = tab.texts(wording)
  expect wide.filter(text => not narrow.has(text)) == []
}

// Whether the range beside a main figure holds that figure, and the same one in each case.
fn range_holds(tab: BrowserTab, figure: Str, in_cases: Str, places: Int) -> Bool {
  shown = numbers(tab, "{figure}, #cases {in_cases}", places)
  range = tab.texts(css("{figure} + .doubt b"))[0]
  if range == "Unsure" { return tab.has_text(css("#verdict"), "might make no tree") }
  if range == "No change" {
    return shown.size == 10 and shown.all(number => number == shown[0])
  }

  ends = range.words().list().filter_map(word => figures.read_decimal(word, places))
  shown.size == 10 and shown.all(number => ends[0] <= number <= ends[1])
}

fn expect_rules_kept(survey: Survey) {
  tab = open_on(survey: json.encode(survey))
  expect tab.count(css("#scene .triangle")) == 2
  [height] = numbers(tab, "#height", 2)[..] else {
    expect survey.appraise() is :refused(_)
    return
  }

  plan = survey.appraise().appraisal()?.plan else panic("the page shows a tree that's refused")
  expect height == plan.height and numbers(tab, "#volume", 3) == [plan.volume()]
  expect numbers(tab, "#log-count", 0) == [Int(plan.logs.size)]
  parts = numbers(tab, "#account dd", 0)
  expect parts[..4].sum() == height and parts[4] == height
  expect parts[0] == min(max(Int(survey.mill.stump), survey.trunk.rot), height)
  expect parts[2] == plan.logs.size * survey.mill.trim

  // The table shows 25 logs at a time.
  lengths = numbers(tab, "td:nth-child(2)", 2)
  expect lengths.size == min(plan.logs.size, 25)
  expect lengths.all(length => survey.mill.lengths.any(ordered => ordered == length))
  expect numbers(tab, "td:nth-child(5)", 1).all(narrow => narrow >= survey.mill.minimum)

  expect tab.count(css("#cases li")) == 9
  expect range_holds(tab, "#height", ".height", 2)
  expect range_holds(tab, "#volume", ".volume", 3)
  expect range_holds(tab, "#log-count", ".logs", 0)
  tab.close()
}

test "for any survey, the page's own figures keep the rules" (survey: Survey) {
  set_time_limit(120s)
  expect_rules_kept(survey)
}

// A survey that's drawn from the whole of its type seldom has both logs and a range.
test "for ordinary surveys on any slope, the page's own figures keep the rules" {
  set_time_limit(120s)
  var dice = random.new(5)
  for _ in 0..24 {
    base = dice.below(601) - 300
    expect_rules_kept(Survey {
      sighting: Sighting {
        distance: 1500 + dice.below(1500),
        tape: if dice.below(2) == 0 { :level } else { :slope },
        base,
        top: 500 + base / 2,
      },
      trunk: Trunk {
        girth: 900 + dice.below(1500),
        taper: 50 + dice.below(100),
        crown: dice.below(60),
      },
      mill: Mill {
        lengths: [250 + dice.below(150), 400 + dice.below(200)],
        minimum: 80 + dice.below(120),
        trim: dice.below(20),
        stump: dice.below(50),
      },
      error: 1 + dice.below(30),
    })
  }
}

// The drawing's handles are meant to be dragged up and down, and have their own tests.
test "a swipe to scroll changes nothing, even for a moment, whatever control it begins on" {
  set_time_limit(240s)
  tab = open_touch_screen()
  tab.tap("Add to tally")
  (entries, saved) = (shown_entries(tab), saved_texts(tab))
  (page, controls) = (css("main"), css("main :is(input, button)"))
  var dice = random.new(8)
  for i in 0..tab.bounding_boxes(controls).size {
    tab.scroll_by(page, 0.0, tab.bounding_boxes(controls)[i].y - 420.0)
    (whole, box) = (tab.bounding_box(page), tab.bounding_boxes(controls)[i])
    x = box.x - whole.x + box.width * dice.float()
    y = box.y - whole.y + box.height * dice.float()

    // It goes at any slant that's nearer upright than level, and whichever way there's room.
    is_up = box.y < 300.0 or (box.y < 540.0 and dice.below(2) == 0)
    down = min(60.0 + 140.0 * dice.float(), box.y) * if is_up { -1.0 } else { 1.0 }
    to_x = (x + down * (1.6 * dice.float() - 0.8)).clamp(1.0, whole.width - 1.0)

    tab.finger_down(page, x, y)
    expect saved_texts(tab) == saved
    tab.finger_move(page, to_x, y + down)
    tab.finger_up()
    expect tab.bounding_box(page).y != whole.y
    expect saved_texts(tab) == saved and shown_entries(tab) == entries
  }

  tab.click("Undo")
  expect tab.is_visible("The tally is empty.") and tab.is_disabled("Undo")
}

test "the page survives random use" {
  set_time_limit(120s)
  open_tab("/").run_random_steps(150)
}
