// Which part of the canopy the window shows. At a zoom of 1 that's all of it, with a margin on
// two sides if their shapes differ.
import shading { Camera2d, Vec2, mix }

// As a multiple of the zoom at which the canopy fills the window.
const closest_zoom: F32 = 5

// `window` is the canvas's size in CSS pixels, as are all points. `bounds` is the canopy's size in
// paces, as are all places.
pub type Lens { window: Vec2, bounds: Vec2, pub readonly middle: Vec2, pub readonly zoom: F32 = 1 }

pub fn Lens.new(window: Vec2, bounds: Vec2) -> Lens { Lens { window, bounds, middle: bounds / 2 } }

pub fn Lens.resize(edit self, window: Vec2) {
  @window = window
  @zoom_to(@zoom)
  @settle()
}

// How many paces one pixel of the window covers.
fn Lens.scale(self) -> F32 { max(@bounds.x / @window.x, @bounds.y / @window.y) / @zoom }

// The least zoom that leaves no margin.
pub fn Lens.filling_zoom(self) -> F32 {
  stretch = @bounds.x * @window.y / (@bounds.y * @window.x)
  max(stretch, 1 / stretch)
}

pub fn Lens.view(self) -> Camera2d {
  size = @window * @scale()
  Camera2d { top_left: @middle - size / 2, size }
}

pub fn Lens.place_under(self, point: Vec2) -> Vec2 { @view().top_left + point * @scale() }

pub fn Lens.point_over(self, place: Vec2) -> Vec2 { (place - @view().top_left) / @scale() }

// Magnifies the picture, and slides it so that what was under `from` is under `to`.
pub fn Lens.pull(edit self, from: Vec2, to: Vec2, magnification: F32) {
  held = @place_under(from)
  @zoom_to(@zoom * magnification)
  @middle += held - @place_under(to)
  @settle()
}

// Goes a `share` of the way toward showing this place at this zoom. That would never quite arrive,
// so it takes the last thousandth at once.
pub fn Lens.glide(edit self, place: Vec2, zoom: F32, share: F32) {
  @middle = @middle.mix(place, share)
  @zoom_to(if (@zoom - zoom).abs() < 0.001 { zoom } else { mix(@zoom, zoom, share) })
  @settle()
}

fn Lens.zoom_to(edit self, zoom: F32) { @zoom = zoom.clamp(1, closest_zoom * @filling_zoom()) }

// Keeps the view on the canopy, or centers the canopy if the view is wider or taller than it.
fn Lens.settle(edit self) {
  half = (@window * @scale()).min(@bounds) / 2
  @middle = @middle.max(half).min(@bounds - half)
}
