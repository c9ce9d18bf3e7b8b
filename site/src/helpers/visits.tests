// Opens the page on a GPU, and reads the colors in its picture.
import shading { Vec2, vec2 }
import test_tabs { BrowserTab, TestColor, wait }
import ../forest/ticks { ticks_per_second }
import ../page/lens { Lens }
import ../page/viewing { Viewing }
import ../rules/colony { Colony }
import ../world { World }
import ./tabs { canvas, open_window, opening_ticks, size_of_canvas }

// The world is the same on every run, so `twin` says where things ought to be in the picture.
pub data Visit { tab: BrowserTab, twin: World, lens: Lens }

// The test's GPU is slow, so it only draws the first frames, and those that a test looks at.
pub fn Visit.new(width: Int = 1160, height: Int = 560) -> Visit {
  tab = open_window(width, height, gpu: :drawing)
  tab.set_gpu_drawing(false)
  var twin = Viewing(size_of_canvas(tab))
  for _ in 0..opening_ticks { twin.world.step() }
  Visit { tab, twin: twin.world, lens: twin.lens }
}

pub fn Visit.pass(edit self, time: Duration) {
  wait(time)
  for _ in 0..time.ms() * ticks_per_second / 1000 { @twin.step() }
}

pub fn Visit.look(edit self) {
  @tab.set_gpu_drawing(true)
  @pass(50ms)
  @tab.set_gpu_drawing(false)
}

pub fn Visit.look_while_paused(self) {
  @tab.set_gpu_drawing(true)
  wait(50ms)
  @tab.set_gpu_drawing(false)
}

pub fn Visit.point_at(self, place: Vec2) {
  point = @lens.point_over(place)
  @tab.point_at(canvas, F64(point.x), F64(point.y))
}

pub fn Visit.tap(self, place: Vec2) {
  @point_at(place)
  @tab.pointer_down()
  @tab.pointer_up()
}

pub fn Visit.drag(edit self, from: Vec2, to: Vec2) {
  @twin.wipe(from, to)
  @point_at(from)
  @tab.pointer_down()
  @point_at(to)
  @tab.pointer_up()
}

pub fn Visit.color_at(self, place: Vec2) -> TestColor {
  point = @lens.point_over(place)
  @tab.color_at(canvas, F64(point.x), F64(point.y))
}

// Nine colors from round a place, `gap` paces apart.
pub fn Visit.colors_near(self, place: Vec2, gap: F32) -> List<TestColor> {
  List.filled_by(9, k => @color_at(place + vec2(F32(k % 3 - 1), F32(k / 3 - 1)) * gap))
}

// Whether the picture shows what's on the leaf at this place, with nothing else over it.
pub fn Visit.is_clear(self, place: Vec2) -> Bool {
  view = @lens.view()
  inset = (place - view.top_left).min(view.top_left + view.size - place)
  min(inset.x, inset.y) > 5
    and not @twin.bees.any(bee => bee.is_near(place, 16))
    and not @twin.forest.flowers.patches.any(patch => (patch.at - place).length() < 68)
    and not @twin.forest.traces.any(trace => (trace.at - place).length() < 8)
}

pub fn Visit.emptiest_place(self) -> Vec2 { @empty_places()[0] }

// The farthest from any patch or nest comes first.
pub fn Visit.empty_places(self) -> List<Vec2> {
  forest = @twin.forest
  taken = forest.flowers.patches.map(patch => patch.at) + forest.nests.map(nest => nest.at)
  List
    .filled_by(35, k => forest.canopy.size * vec2(F32(k % 7 + 1) / 8, F32(k / 7 + 2) / 8))
    .sorted_by(place => -(taken.map(other => (other - place).length()).min() else 0))
}

pub fn is_leaf(color: TestColor) -> Bool {
  30 < color.g < 170 and color.g > color.r and color.g > color.b
}

pub fn is_petal(color: TestColor) -> Bool { color.r > 170 and color.g > 130 and color.b > 130 }

// The colony whose color this is, judged by eye and not from the page's palette.
pub fn colony_in(color: TestColor) -> Colony? {
  TestColor { r, g, b, .. } = color
  if r > 170 and g > 130 and g - b > 50 { return :jatai }
  if r > 170 and r - g > 70 and r - b > 70 and g - b < 40 { return :arapua }
  if b > 170 and b - g > 40 and r - g > 15 { return :tubuna }
  if b > 200 and g > 140 and g - r > 50 and b - g > 15 { return :mandacaia }
  none
}
