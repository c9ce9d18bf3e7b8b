// Giving orders in the notebook, and reading what comes of them.
import test_tabs { BrowserTab, css, open_blank_tab, open_tab, wait }
import ./looking { canvas, size_of_canvas }
import ./page/viewing { Settings, Viewing }
import ./report { Report }
import ./rules/colony { Colony }

with test_tabs

fn orders_shown(tab: BrowserTab) -> List<Text> {
  Colony.all.map(colony => tab.value("Order for {colony.title}"))
}

fn open_small_phone(has_touch_screen: Bool) -> BrowserTab {
  tab = open_blank_tab()
  if has_touch_screen { tab.add_touch_screen() }
  tab.resize(320, 568)
  tab.visit("/")
  wait(50ms)
  tab
}

test "on a small phone that's paused, the keyboard alone gives an order and moves nothing" {
  set_time_limit(120s)
  tab = open_small_phone(false)
  expect orders_shown(tab) == ["", "", "", ""]
  window = tab.bounding_box(canvas)
  tab.press("p")

  // Moving the view would end this stakeout.
  tab.press("s")
  for _ in 0..10 { tab.press("tab") }
  expect tab.is_focused("Order for Tubuna")
  for key in each("down", "0", "down down up").words() { tab.press(key) }
  wait(500ms)
  expect orders_shown(tab) == ["", "", "0", ""]
  expect tab.attribute("Follow a spy", "aria-pressed") == "true"
  expect tab.bounding_box(canvas) == window

  menu = tab.bounding_box("Order for Tubuna")
  expect window.height <= menu.y and menu.y + menu.height <= 568

  expect tab.attribute("Pause", "aria-pressed") == "true"
  tab.press("p")
  expect tab.attribute("Pause", "aria-pressed") == "false"
  expect orders_shown(tab) == ["", "", "0", ""]
}

test "on a small phone, each order is large enough to press, and has its gain beside it" {
  set_time_limit(120s)
  tab = open_small_phone(each(false, true))
  expect not tab.overflows_horizontally(css("aside"))
  for colony in Colony.all {
    menu = tab.bounding_box("Order for {colony.title}")
    gain = tab.bounding_box(css(".{colony.name} .gain"))
    expect menu.height >= 32 and menu.width >= 120
    expect menu.x + menu.width < gain.x and gain.x + gain.width < 320
    expect (gain.y - menu.y).abs() < menu.height
  }
}

test "an order reaches the world, and the notebook shows it beside the daring and the gain" {
  set_time_limit(120s)
  tab = open_tab("/")
  wait(50ms)
  tab.click("Pause")
  tab.type("Order for Jataí", "24 leaves")
  tab.type("Order for Arapuá", "3 leaves")
  tab.type("Order for Tubuna", "0 leaves")
  tab.type("Order for Arapuá", "Left to choose")
  expect orders_shown(tab) == ["24", "", "0", ""]
  expect Colony.all.map(colony => tab.count(css(".{colony.name} .ordered"))) == [24, 0, 0, 0]

  tab.click("Pause")
  wait(20s)
  tab.click("Pause")
  wait(500ms)

  var twin = Viewing(size_of_canvas(tab)).world
  for _ in 0..3 { twin.step() }
  twin.give_order(:jatai, 24)
  twin.give_order(:tubuna, 0)
  for _ in 0..20 * 60 { twin.step() }
  rows = Report.of(twin).colonies
  expect tab.texts(css(".length")) == rows.map(row => "{row.daring} leaves")
  expect tab.texts(css(".gain")) == rows.map(row => "+{row.gain}")
}
