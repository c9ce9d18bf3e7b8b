// Which part of the canopy the window shows. The canopy always fills the window.
import shading { Camera2d, Vec2, mix }

const closest_zoom: F32 = 5

// `window` is the canvas's size in CSS pixels, as are all points. `bounds` is the canopy's size in
// paces, as are all places.
pub type Lens { window: Vec2, bounds: Vec2, pub readonly middle: Vec2, pub readonly zoom: F32 = 1 }

pub fn Lens.new(window: Vec2, bounds: Vec2) -> Lens { Lens { window, bounds, middle: bounds / 2 } }

pub fn Lens.resize(edit self, window: Vec2) {
  @window = window
  @settle()
}

// How many paces one pixel of the window covers.
fn Lens.scale(self) -> F32 { min(@bounds.x / @window.x, @bounds.y / @window.y) / @zoom }

pub fn Lens.view(self) -> Camera2d {
  size = @window * @scale()
  Camera2d { top_left: @middle - size / 2, size }
}

pub fn Lens.place_under(self, point: Vec2) -> Vec2 { @view().top_left + point * @scale() }

pub fn Lens.point_over(self, place: Vec2) -> Vec2 { (place - @view().top_left) / @scale() }

// Magnifies the picture, and slides it so that what was under `from` is under `to`.
pub fn Lens.pull(edit self, from: Vec2, to: Vec2, magnification: F32) {
  held = @place_under(from)
  @zoom = (@zoom * magnification).clamp(1, closest_zoom)
  @middle += held - @place_under(to)
  @settle()
}

// Goes a `share` of the way toward showing this place at this zoom.
pub fn Lens.glide(edit self, place: Vec2, zoom: F32, share: F32) {
  (@middle, @zoom) = (@middle.mix(place, share), mix(@zoom, zoom, share).clamp(1, closest_zoom))
  @settle()
}

fn Lens.settle(edit self) {
  half = @window * @scale() / 2
  @middle = @middle.max(half).min(@bounds - half)
}
