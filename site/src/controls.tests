// The keys, the focus and the toolbar, as a viewer meets them on the whole page.
import shading { Vec2, vec2 }
import test_tabs { BoundingBox, BrowserTab, css, open_tab, wait }
import ./helpers/tabs { Pointer, canvas, open_window, size_of_canvas }
import ./helpers/visits { Visit, colony_in }
import ./page/lens { Lens }
import ./world { World }

with test_tabs

// Whether the picture shows the part of the canopy that the visit's own lens does.
fn shows_its_view(visit: Visit) -> Bool {
  visit.look_while_paused()
  marks = visit.twin.forest.scent.survey()
    .filter(mark => mark.strength > 300 and visit.is_clear(mark.at.place()))
  marks.size >= 5 and marks.all(mark => colony_in(visit.color_at(mark.at.place())) == mark.colony)
}

test "the keys move the view after a click on Pause, and after the guide but not under it" {
  set_time_limit(300s)
  var visit = Visit()
  tab = visit.tab
  middle = visit.lens.point_over(visit.twin.forest.canopy.size / 2)
  tab.click("Pause")
  tab.press("+")
  visit.lens.pull(middle, middle, 2)
  expect shows_its_view(visit)

  tab.press("right")
  visit.lens.pull(middle, middle - vec2(middle.x / 5, 0), 1)
  expect shows_its_view(visit)

  tab.press("0")
  visit.lens.pull(middle, middle, 0.5)
  expect shows_its_view(visit)

  tab.click("Guide")
  tab.press("+")
  expect shows_its_view(visit)

  tab.click("Back to the bees")
  tab.press("+")
  visit.lens.pull(middle, middle, 2)
  expect shows_its_view(visit)
}

test "W wets the leaves across the middle of the view, even in a pause" {
  set_time_limit(300s)
  visit = Visit(width: 1280, height: 760)
  visit.tab.press("p")
  visit.look_while_paused()
  size = visit.twin.forest.canopy.size
  band = List.filled_by(10, k => vec2(20 + (size.x - 40) * F32(k) / 9, size.y / 2))
  beside = band.flat_map(place => [place - vec2(0, 130), place + vec2(0, 130)])
  dry_band = band.map(place => visit.colors_near(place, 15))
  dry_beside = beside.map(place => visit.color_at(place))

  visit.tab.press("w")
  visit.look_while_paused()
  for k, place in band { expect visit.colors_near(place, 15) != dry_band[k] }
  expect beside.map(place => visit.color_at(place)) == dry_beside
}

test "+ and then W wets the middle of the canopy, and leaves its sides dry" {
  set_time_limit(300s)
  visit = Visit(width: 1280, height: 760)
  visit.tab.press("p")
  visit.look_while_paused()
  size = visit.twin.forest.canopy.size
  places =
    [F32(30), 130, 230, size.x - 230, size.x - 130, size.x - 30].map(x => vec2(x, size.y / 2))
  sides = places.map(place => visit.colors_near(place, 15))
  middle = visit.colors_near(size / 2, 15)

  // A zoom paints the leaves anew, which the test's GPU would skip if it weren't drawing.
  visit.tab.set_gpu_drawing(true)
  for key in ["+", "w", "0"] { visit.tab.press(key) }
  visit.look_while_paused()
  expect places.map(place => visit.colors_near(place, 15)) == sides
  expect visit.colors_near(size / 2, 15) != middle
}

const view_keys = ["+", "-", "0", "left", "right", "up", "down"]

// Moving the view by hand ends a stakeout, which can be seen without a GPU.
fn moves_view(tab: BrowserTab, key: Str) -> Bool {
  wait(50ms)
  expect tab.attribute("Follow a spy", "aria-pressed") == "true"
  tab.press(key)
  wait(50ms)
  tab.attribute("Follow a spy", "aria-pressed") == "false"
}

test "every key that moves the view works from the canopy and from every button" {
  set_time_limit(120s)
  tab = open_tab("/")
  tab.press("p")
  for button in 0..=tab.count(css(".toolbar button")) {
    tab.focus(if button == 0 { canvas } else { css(".toolbar button:nth-of-type({button})") })
    for key in view_keys {
      tab.press("s")
      for browser_key in ["ctrl+{key}", "meta+{key}"] { expect not moves_view(tab, browser_key) }
      expect moves_view(tab, key)
    }
  }
}

test "no key moves the view from an order's menu" {
  set_time_limit(120s)
  tab = open_tab("/")
  tab.press("s")
  wait(50ms)
  tab.focus("Order for Tubuna")
  for key in view_keys { expect not moves_view(tab, key) }
}

test "no key moves the view while a dialog is open" {
  set_time_limit(120s)
  tab = open_tab("/")
  tab.press("s")
  wait(50ms)
  tab.click(each("Guide", "Field notes"))
  for key in view_keys { expect not moves_view(tab, key) }
  tab.focus("Back to the bees")
  for key in view_keys { expect not moves_view(tab, key) }
}

fn covers(box: BoundingBox, x: F64, y: F64) -> Bool {
  box.x <= x <= box.x + box.width and box.y <= y <= box.y + box.height
}

fn is_inside(box: BoundingBox, frame: BoundingBox) -> Bool {
  covers(frame, box.x, box.y) and covers(frame, box.x + box.width, box.y + box.height)
}

// Whatever hangs over the canopy's edge is cut off.
fn expect_toolbar_in_sight(tab: BrowserTab) {
  toolbar = tab.bounding_box(css(".toolbar"))
  expect is_inside(toolbar, tab.bounding_box(canvas))

  buttons = tab.bounding_boxes(css(".toolbar button"))
  expect buttons.size == 7
  expect buttons.all(
    button => is_inside(button, toolbar) and min(button.width, button.height) >= 32
  )
}

// `opened_at` is the canvas's size as the page opened, if that has changed.
fn expect_nests_uncovered(tab: BrowserTab, opened_at: Vec2? = none) {
  expect tab.has_text(css(".caption"), "to open blossoms")
  size = size_of_canvas(tab)
  shape = opened_at else size
  forest = World(1, shape.x / shape.y).forest
  lens = Lens(size, forest.canopy.size)
  for box in tab.bounding_boxes(css(".caption, .toolbar")) {
    for nest in forest.nests {
      point = lens.point_over(nest.at)
      expect not covers(box, F64(point.x), F64(point.y))
    }
  }
}

test "on a small phone, every control can be pressed and every nest can be seen" {
  set_time_limit(120s)
  tab = open_window(320, 568, pointer: each(Pointer.mouse, Pointer.finger), gpu: :idle)
  expect_toolbar_in_sight(tab)
  expect_nests_uncovered(tab)

  for label in ["Follow a spy", "Pause", "Hurry", "Dim the leaves"] {
    tab.click(label)
    wait(50ms)
    expect tab.attribute(label, "aria-pressed") == "true"
  }

  tab.click("Call the rain")
  expect tab.is_focused("Call the rain")
  for label in ["Field notes", "Guide"] {
    tab.click(label)
    expect tab.attribute(css("dialog"), "aria-label") == label
    tab.press("escape")
  }
}

test "the whole toolbar is in sight in a window of any width" {
  set_time_limit(300s)
  tab = open_window(320, 568, pointer: each(Pointer.mouse, Pointer.finger), gpu: :idle)
  for width in 320..=840 by 3 {
    tab.resize(width, if width % 2 == 0 { 568 } else { 320 })
    expect_toolbar_in_sight(tab)
  }
}

test "no nest is covered as the page opens on an upright phone" {
  set_time_limit(300s)
  tab = open_window(320, 568, pointer: each(Pointer.mouse, Pointer.finger), gpu: :idle)
  for (width, height) in [(320, 568), (360, 640), (375, 667), (390, 800), (430, 932)] {
    tab.resize(width, height)
    expect_nests_uncovered(tab)
  }
}

test "no nest is covered on a phone that's turned, or that opens in a very low window" {
  set_time_limit(300s)
  tab = open_window(390, 800, pointer: each(Pointer.mouse, Pointer.finger), gpu: :idle)
  upright = size_of_canvas(tab)
  tab.resize(800, 390)
  expect_nests_uncovered(tab, opened_at: upright)

  tab.resize(640, 280)
  expect_nests_uncovered(tab)
}
