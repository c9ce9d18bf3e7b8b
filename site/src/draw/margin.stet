// Covers whatever room the window has beyond the canopy. The leaves sink into the notebook's dark
// green there, since the bees can't reach them and the viewer can't touch them.
import graphics { RenderPass }
import shading { Vec2, smoothstep, srgb }
import ../forest/canopy { Canopy }
import ./stage { Stage }

// style.css has the same color.
const shade = srgb(0x06120f)
const fringe: F32 = 14

pub fn draw(edit pass: RenderPass, canopy: Canopy, stage: Stage) {
  (view, size) = (stage.view, canopy.size)
  if canopy.contains(view.top_left) and canopy.contains(view.top_left + view.size) { return }

  pass.fill_with_alpha(:alpha, pixel => {
    place = pixel.position_2d()
    outside = (place - place.max(Vec2.zero()).min(size)).length()
    shade.with_alpha(1 - smoothstep(fringe, 0, outside).powi(3))
  })
}
