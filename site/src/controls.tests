// The keys, the focus and the toolbar, as a viewer meets them on the whole page.
import shading { vec2 }
import test_tabs { BrowserTab, css, open_blank_tab, open_tab, wait }
import ./looking { Visit, canvas, colony_in }

with test_tabs

// Whether the picture shows the part of the canopy that the visit's own lens does.
fn shows_its_view(visit: Visit) -> Bool {
  visit.look_while_paused()
  marks = visit.twin.forest.scent.survey()
    .filter(mark => mark.strength > 300 and visit.is_clear(mark.at.place()))
  marks.size >= 5 and marks.all(mark => colony_in(visit.color_at(mark.at.place())) == mark.colony)
}

test "the keys move the view after a click on Pause, and after the guide but not under it" {
  set_time_limit(300s)
  var visit = Visit()
  tab = visit.tab
  middle = visit.lens.point_over(visit.twin.forest.canopy.size / 2)
  tab.click("Pause")
  tab.press("+")
  visit.lens.pull(middle, middle, 2)
  expect shows_its_view(visit)

  tab.press("right")
  visit.lens.pull(middle, middle - vec2(middle.x / 5, 0), 1)
  expect shows_its_view(visit)

  tab.press("0")
  visit.lens.pull(middle, middle, 0.5)
  expect shows_its_view(visit)

  tab.click("Guide")
  tab.press("+")
  expect shows_its_view(visit)

  tab.click("Back to the bees")
  tab.press("+")
  visit.lens.pull(middle, middle, 2)
  expect shows_its_view(visit)
}

const view_keys = ["+", "-", "0", "left", "right", "up", "down"]

// Moving the view by hand ends a stakeout, which can be seen without a GPU.
fn moves_view(tab: BrowserTab, key: Str) -> Bool {
  wait(50ms)
  expect tab.attribute("Follow a spy", "aria-pressed") == "true"
  tab.press(key)
  wait(50ms)
  tab.attribute("Follow a spy", "aria-pressed") == "false"
}

test "every key that moves the view works from the canopy and from every button" {
  set_time_limit(120s)
  tab = open_tab("/")
  tab.press("p")
  for button in 0..=tab.count(css(".toolbar button")) {
    tab.focus(if button == 0 { canvas } else { css(".toolbar button:nth-of-type({button})") })
    for key in view_keys {
      tab.press("s")
      for browser_key in ["ctrl+{key}", "meta+{key}"] { expect not moves_view(tab, browser_key) }
      expect moves_view(tab, key)
    }
  }
}

test "no key moves the view while a dialog is open" {
  set_time_limit(120s)
  tab = open_tab("/")
  tab.press("s")
  wait(50ms)
  tab.click(each("Guide", "Field notes"))
  for key in view_keys { expect not moves_view(tab, key) }
  tab.focus("Back to the bees")
  for key in view_keys { expect not moves_view(tab, key) }
}
