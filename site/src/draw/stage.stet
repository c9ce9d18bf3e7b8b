// What every shader knows about the frame that it's drawing.
import shading { Camera2d, Rgb, Vec2, noise, rgb, smoothstep, vec2 }

pub const toward_sun = vec2(-0.6, -0.8)

// `pixel` is the size of one pixel, in paces. As `dimness` goes from 0 to 1, the leaves sink into
// darkness and leave the scent to glow.
pub data Stage { view: Camera2d, pixel: F32, time: F32, dimness: F32, downpour: F32 }

// How much of a pixel a shape covers, given the pixel's distance outside the shape's edge.
pub fn Stage.inside(self, distance: F32) -> F32 {
  smoothstep(@pixel * 0.75, @pixel * -0.75, distance)
}

// Warm light, with the cool shadows of clouds drifting through it.
pub fn Stage.daylight(self, place: Vec2) -> Rgb {
  drift = vec2(0.022, 0.009) * @time
  clearness = noise(place / 620 - drift) * 0.7 + noise(place / 190 - drift * 4) * 0.3
  light = rgb(0.42, 0.6, 0.78).mix(rgb(1.5, 1.25, 0.8), smoothstep(0.35, 0.75, clearness))
  light.mix(rgb(0.25, 0.36, 0.55), @downpour).mix(rgb(0.05, 0.07, 0.2), @dimness)
}

pub fn Stage.middle(self) -> Vec2 { @view.top_left + @view.size / 2 }

pub fn Stage.covers(self, other: Camera2d) -> Bool {
  near = other.top_left - @view.top_left
  far = near + other.size
  near.x >= 0 and near.y >= 0 and far.x <= @view.size.x and far.y <= @view.size.y
}
