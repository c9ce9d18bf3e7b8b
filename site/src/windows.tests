// The whole page in windows that aren't the canopy's shape.
import shading { Vec2, direction, vec2 }
import test_tabs { BrowserTab, TestColor, css, wait }
import ./forest/flowers { Patch }
import ./helpers/tabs { canvas, size_of_canvas }
import ./helpers/visits { Visit, colony_in, is_petal }

with test_tabs

// Where the canopy ought to be on the canvas. It's worked out here, and not by the page's lens.
data Fit { top_left: Vec2, scale: F32 }

fn Fit.of(visit: Visit) -> Fit {
  (window, size) = (size_of_canvas(visit.tab), visit.twin.forest.canopy.size)
  scale = min(window.x / size.x, window.y / size.y)
  Fit { top_left: (window - size * scale) / 2, scale }
}

fn color_at(tab: BrowserTab, point: Vec2) -> TestColor {
  tab.color_at(canvas, F64(point.x), F64(point.y))
}

fn is_margin(color: TestColor) -> Bool {
  (color.r - 6).abs() + (color.g - 18).abs() + (color.b - 15).abs() <= 3
}

// Each nest's rim is in its place, though it may be too fine to fill most pixels. The margin is
// plain on both sides, up to the canopy's edge.
fn expect_whole_canopy(visit: Visit) {
  (fit, window) = (Fit.of(visit), size_of_canvas(visit.tab))
  for nest in visit.twin.forest.nests {
    rim = List.filled_by(24, k => fit.top_left + (nest.at + direction(F32(k)) * 40) * fit.scale)
    expect rim.any(point => colony_in(color_at(visit.tab, point)) == nest.colony)
  }

  for (x, is_outside) in [
    (F32(2), true),
    (fit.top_left.x - 12, true),
    (fit.top_left.x + 4, false),
  ] {
    points = List.filled_by(
      8,
      k => vec2(if k % 2 == 0 { x } else { window.x - x }, window.y * F32(k + 1) / 9),
    )
    plain = points.count(point => is_margin(color_at(visit.tab, point)))
    expect if is_outside { plain == 8 } else { plain <= 2 }
  }
}

fn sample_picture(tab: BrowserTab) -> List<TestColor> {
  List.filled_by(
    30,
    k => color_at(tab, size_of_canvas(tab) * vec2(F32(k % 5) + 0.5, F32(k / 5) + 0.5) / vec2(5, 6)),
  )
}

test "a phone that's turned shows the whole of the same world, and the same picture once it's turned back" {
  set_time_limit(300s)
  visit = Visit(width: 390, height: 800)
  tab = visit.tab
  tab.press("p")
  wait(500ms)
  visit.look_while_paused()
  (picture, figures) = (sample_picture(tab), tab.texts(css("aside")))

  tab.set_gpu_drawing(true)
  tab.resize(800, 390)
  visit.look_while_paused()
  expect_whole_canopy(visit)

  tab.press_in(canvas, "+")
  visit.look_while_paused()
  expect not is_margin(color_at(tab, vec2(60, 200)))
  tab.press_in(canvas, "0")
  visit.look_while_paused()
  expect_whole_canopy(visit)
  wait(500ms)
  expect tab.texts(css("aside")) == figures

  tab.set_gpu_drawing(true)
  tab.resize(390, 800)
  visit.look_while_paused()
  expect sample_picture(tab) == picture
}

test "a very wide window opens on the whole canopy, and only a tap among the leaves opens blossoms" {
  set_time_limit(300s)
  (width, height) = each((3840, 950), (640, 280))
  visit = Visit(width: width, height: height)
  tab = visit.tab
  tab.press("p")
  expect_whole_canopy(visit)

  visit.tap(vec2(-30, 400))
  wait(500ms)
  expect tab.is_visible("That's all 9,000 drops that have ever bloomed.")

  place = visit.emptiest_place()
  visit.tap(place)
  wait(500ms)
  visit.look_while_paused()
  expect tab.is_visible("That's all 10,800 drops that have ever bloomed.")
  patch = Patch { id: 5, at: place }
  expect List
      .filled_by(11, k => visit.colors_near(patch.floret(k), 2.5).any(is_petal))
      .count(is_shown => is_shown)
    >= 6
}

test "a window of the canopy's shape has no margin" {
  set_time_limit(300s)
  tab = Visit(width: 1280, height: 760).tab
  last = size_of_canvas(tab) - 1
  for (from, to) in [
    (vec2(0, 0), vec2(0, last.y)),
    (vec2(0, 0), vec2(last.x, 0)),
    (last, vec2(0, last.y)),
    (last, vec2(last.x, 0)),
  ] {
    expect List.filled_by(8, k => color_at(tab, from.mix(to, F32(k + 1) / 9))).count(is_margin) <= 2
  }
}
