// Draws the leaves that have been wiped, over the kept picture of them. They shiver, and then
// glisten until they dry.
import gpu
import graphics { RenderPass }
import shading { Rgb, Rgba, Vec2, direction, exp, floor, fract, noise, rgb, sin, smoothstep }
import ../forest/canopy { Canopy }
import ../forest/forest { Damp }
import ../forest/ticks { to_seconds }
import ../forest/trees { Leaf }
import ./foliage { sway }
import ./leaf as leaf_look
import ./stage { Stage, toward_sun }

const gloss = rgb(0.03, 0.13, 0.14)
const droplet_spacing: F32 = 9

data WetLeaf { leaf: Leaf, wetness: F32 }

pub fn draw(edit pass: RenderPass, dampness: Map<Size, Damp>, canopy: Canopy, stage: Stage) {
  // The canopy lists its leaves from the lowest up, which is the order that they're drawn in.
  wet = dampness
    .map((index, damp) => (index, damp))
    .sorted_by(entry => entry.0)
    .map(((index, damp)) => WetLeaf {
      leaf: shivering(canopy.leaves[index], to_seconds(damp.age), stage.time),
      wetness: smoothstep(0, 2, to_seconds(damp.dries_in)),
    })

  pass.draw_quads(
    gpu.Buffer.of(wet),
    :alpha,
    item => leaf_look.outline(item.leaf),
    (pixel, item) => item.color_at(pixel.position_2d(), stage),
  )
}

fn shivering(leaf: Leaf, since_wiped: F32, time: F32) -> Leaf {
  angle = sin(since_wiped * 16 + leaf.span.x) * exp(since_wiped * -2.5) * 0.25
  Leaf { ..leaf, base: leaf.base - sway(leaf.base, time), span: leaf.span.rotate(direction(angle)) }
}

fn WetLeaf.color_at(self, place: Vec2, stage: Stage) -> Rgba? {
  dry = try leaf_look.shade(@leaf, place, stage)
  on_blade = smoothstep(0.6, 1, dry.a)
  shine = gloss * (0.35 + @leaf.height * 0.5) + droplets(place - @leaf.base + @leaf.span * 7)
  ((dry.rgb() * 1.6 + shine * on_blade) * stage.daylight(place)).with_alpha(dry.a * @wetness)
}

// Some squares of a grid hold a drop, which has a glint on its sunny side.
fn droplets(place: Vec2) -> Rgb {
  cell = (place / droplet_spacing).map(floor)
  size = noise(cell * 7) * 5 - 2.6
  offset = ((place / droplet_spacing).map(fract) - 0.5) * droplet_spacing
  if size < 0.6 { return rgb(0, 0, 0) }

  glint = smoothstep(size * 0.55, 0, (offset - toward_sun * size * 0.35).length())
  gloss * (smoothstep(size, size * 0.7, offset.length()) * 1.2) + glint * 0.7
}
