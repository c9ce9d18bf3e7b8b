// Giving orders in the notebook, and reading what comes of them.
import test_tabs { BrowserTab, css, open_tab, wait }
import ./helpers/tabs { Pointer, canvas, open_window, size_of_canvas }
import ./page/viewing { Viewing }
import ./report { Report }
import ./rules/colony { Colony }
import ./rules/nectar { Account }

with test_tabs

fn orders_shown(tab: BrowserTab) -> List<Text> {
  Colony.all.map(colony => tab.value("Order for {colony.title}"))
}

test "on a small phone that's paused, the keyboard alone gives an order and moves nothing" {
  set_time_limit(120s)
  tab = open_window(320, 568)
  expect orders_shown(tab) == ["", "", "", ""]
  window = tab.bounding_box(canvas)
  tab.press("p")

  // Moving the view would end this stakeout.
  tab.press("s")
  for _ in 0..10 { tab.press("tab") }
  expect tab.is_focused("Order for Tubuna")
  for key in each("down", "0", "down down up").words() { tab.press(key) }
  wait(500ms)
  expect orders_shown(tab) == ["", "", "0", ""]
  expect tab.attribute("Follow a spy", "aria-pressed") == "true"
  expect tab.bounding_box(canvas) == window

  menu = tab.bounding_box("Order for Tubuna")
  expect window.height <= menu.y and menu.y + menu.height <= 568

  expect tab.attribute("Pause", "aria-pressed") == "true"
  tab.press("p")
  expect tab.attribute("Pause", "aria-pressed") == "false"
  expect orders_shown(tab) == ["", "", "0", ""]
}

test "on a small phone, each order is large enough to press, and has its gain beside it" {
  set_time_limit(120s)
  tab = open_window(320, 568, pointer: each(Pointer.mouse, Pointer.finger))
  expect not tab.overflows_horizontally(css("aside"))
  for colony in Colony.all {
    menu = tab.bounding_box("Order for {colony.title}")
    gain = tab.bounding_box(css(".{colony.name} .gain"))
    expect menu.height >= 32 and menu.width >= 120
    expect menu.x + menu.width < gain.x and gain.x + gain.width < 320
    expect (gain.y - menu.y).abs() < menu.height
  }
}

test "an order reaches the world, and the notebook shows it beside the daring and the gain" {
  set_time_limit(120s)
  tab = open_tab("/")
  wait(50ms)
  tab.click("Pause")
  tab.type("Order for Jataí", "24 leaves")
  tab.type("Order for Arapuá", "3 leaves")
  tab.type("Order for Tubuna", "0 leaves")
  tab.type("Order for Arapuá", "Left to choose")
  expect orders_shown(tab) == ["24", "", "0", ""]
  expect Colony.all.map(colony => tab.count(css(".{colony.name} .ordered"))) == [24, 0, 0, 0]

  tab.click("Pause")
  wait(20s)
  tab.click("Pause")
  wait(500ms)

  var twin = Viewing(size_of_canvas(tab)).world
  for _ in 0..3 { twin.step() }
  twin.give_order(:jatai, 24)
  twin.give_order(:tubuna, 0)
  for _ in 0..20 * 60 { twin.step() }
  rows = Report.of(twin).colonies
  expect tab.texts(css(".length")) == rows.map(row => "{row.daring} leaves")
  expect tab.texts(css(".gain")) == rows.map(row => "+{row.gain}")
}

// Robbers have been at work for a while in the world that this returns, and the page is paused
// there.
fn pause_during_raids(tab: BrowserTab) -> Report {
  wait(50ms)
  var twin = Viewing(size_of_canvas(tab)).world
  for _ in 0..3 { twin.step() }
  while twin.forest.ledger.accounts.count(own => own.lost > 0) < 2
      or twin.bees.count(bee => bee.raid() is not none) < 5 {
    wait(1s)
    for _ in 0..60 { twin.step() }
  }

  tab.press("p")
  wait(500ms)
  Report.of(twin)
}

test "the notebook says who's robbing whom, and the field notes keep each colony's accounts" {
  set_time_limit(300s)
  tab = open_tab("/")
  report = pause_during_raids(tab)
  var raids = List<Text>()
  for row in report.colonies {
    for k, count in row.robbers {
      if count == 0 { continue }
      raids.push(
        "{row.colony.title} are robbing {Colony.all[k].title} · {count.with_noun("bee", "bees")}"
      )
    }
  }

  expect tab.texts(css(".raids li")) == raids

  tab.click("Field notes")
  expect tab.texts(css("th")) == [
    "Colony", "Trail", "Recruits arrived", "Recruits lost", "Routes it stole", "Driven off",
    "Colony", "Gathered", "Plundered", "Lost to robbers", "Eaten",
  ]
  for k, row in report.colonies {
    Account { gathered, plundered, lost, eaten } = row.account
    expect tab.texts(css(".accounts td.numeric"))[k * 4..][..4]
      == [gathered, plundered, lost, eaten].map(drops => "{drops}")
  }
}

test "with no trails, the notebook soon says that no robbers are out" {
  set_time_limit(300s)
  tab = open_tab("/")
  _ = pause_during_raids(tab)
  for colony in Colony.all { tab.type("Order for {colony.title}", "0 leaves") }
  tab.set_frame_rate(10)
  for label in ["Pause", "Hurry", "Call the rain"] { tab.click(label) }
  wait(25s)
  expect tab.texts(css(".raids li")) == ["No robbers are out, for now."]
}

test "on a phone, every count of drops is within the field notes' width" {
  set_time_limit(300s)
  tab = open_window(320, 568, pointer: :finger)
  tab.click("Field notes")
  for (width, height) in [(320, 568), (390, 800), (568, 320), (667, 375), (844, 390)] {
    tab.resize(width, height)
    wait(50ms)
    notes = tab.bounding_box(css("dialog"))
    counts = tab.bounding_boxes(css(".accounts td.numeric"))
    expect counts.size == 16 and notes.x >= 0 and notes.x + notes.width <= F64(width)
    expect counts.all(box => notes.x <= box.x and box.x + box.width <= notes.x + notes.width)
  }
}

test "the chart's scale runs from 0 at its foot to 24 leaves at its top" {
  set_time_limit(120s)
  tab = open_window(320, 568)
  expect tab.texts(css(".scale span")) == ["24 leaves", "12", "0"]
  chart = tab.bounding_box(css(".history"))
  for k, label in tab.bounding_boxes(css(".scale span")) {
    expect (label.y + label.height / 2 - chart.y - chart.height * F64(k) / 2).abs() < 1
  }
}
