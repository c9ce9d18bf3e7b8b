// Which part of the canopy the window shows.
import shading { Camera2d, Vec2 }

// `window` is the canvas's size in CSS pixels, and `bounds` is the canopy's in paces.
pub type Lens { window: Vec2, bounds: Vec2 }

pub fn Lens.new(window: Vec2, bounds: Vec2) -> Lens { Lens { window, bounds } }

pub fn Lens.resize(edit self, window: Vec2) { @window = window }

// How many paces one pixel of the window covers. The canopy always fills the window.
pub fn Lens.scale(self) -> F32 { min(@bounds.x / @window.x, @bounds.y / @window.y) }

pub fn Lens.view(self) -> Camera2d {
  size = @window * @scale()
  Camera2d { top_left: (@bounds - size) / 2, size }
}

pub fn Lens.place_under(self, point: Vec2) -> Vec2 { @view().top_left + point * @scale() }

pub fn Lens.point_over(self, place: Vec2) -> Vec2 { (place - @view().top_left) / @scale() }
