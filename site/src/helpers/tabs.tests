// Opens the page in a window of a given size.
import shading { Vec2, vec2 }
import test_tabs { BrowserTab, css, open_blank_tab, wait }

pub const canvas = css("canvas")

// How far the page's world has run by the time that `open_window` returns.
pub const opening_ticks = 3

// The look makes buttons and words larger for a finger.
pub type Pointer = mouse | finger

// The hint is only shown if there's a GPU, but an idle one will do, and is much quicker.
pub type Gpu = missing | idle | drawing

pub fn open_window(
  width: Int,
  height: Int,
  pointer: Pointer = :mouse,
  gpu: Gpu = :missing,
) -> BrowserTab {
  tab = open_blank_tab()
  if gpu != :missing { tab.add_gpu() }
  if pointer == :finger { tab.add_touch_screen() }
  tab.resize(width, height)
  tab.visit("/")
  if gpu == :idle { tab.set_gpu_drawing(false) }
  wait(50ms)
  tab
}

pub fn size_of_canvas(tab: BrowserTab) -> Vec2 {
  box = tab.bounding_box(canvas)
  vec2(F32(box.width), F32(box.height))
}
