import test_tabs { BrowserTab, TestColor, css, open_blank_tab, open_tab, wait }

with test_tabs

const canvas = css("canvas")

// The test's GPU is slow, so it only draws the first frames, and those that a test looks at.
fn open_world() -> BrowserTab {
  tab = open_blank_tab()
  tab.add_gpu()
  tab.resize(640, 400)
  tab.visit("/")
  look_after(tab, 0s)
  tab
}

fn look_after(tab: BrowserTab, time: Duration) {
  wait(time)
  tab.set_gpu_drawing(true)
  wait(50ms)
  tab.set_gpu_drawing(false)
}

fn tap(tab: BrowserTab, x: F64, y: F64) {
  tab.point_at(canvas, x, y)
  tab.pointer_down()
  tab.pointer_up()
}

// Nine colors from round a point, `gap` pixels apart.
fn colors_near(tab: BrowserTab, x: F64, y: F64, gap: F64) -> List<TestColor> {
  List.filled_by(9, k => tab.color_at(canvas, x + F64(k % 3 - 1) * gap, y + F64(k / 3 - 1) * gap))
}

fn is_leaf(color: TestColor) -> Bool { color.g > 30 and color.g > color.r and color.g > color.b }

fn is_petal(color: TestColor) -> Bool { color.r > 170 and color.b > 130 }

test "a tap opens blossoms among the leaves" {
  tab = open_world()
  expect colors_near(tab, 320, 200, 90).count(is_leaf) >= 5
  expect colors_near(tab, 320, 60, 6).count(is_petal) == 0

  tap(tab, 320, 60)
  look_after(tab, 1.5s)
  expect colors_near(tab, 320, 60, 6).count(is_petal) >= 4
}

test "a browser with no GPU is told so" {
  tab = open_tab("/")
  expect tab.is_visible("This page needs WebGPU.")
}
