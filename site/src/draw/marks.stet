// Draws the scent marks as glowing beads, which shrink as they fade. A mark on a stolen route is
// ringed with the color of each colony that the route was stolen through, latest first.
import gpu
import graphics { RenderPass }
import shading { Quad, Rgb, Rgba, Vec2, abs, black, exp, fract, saturate, smoothstep, sqrt, white }
import ../rules/colony { colony_count }
import ../rules/scent { Mark, Scent, most_strength }
import ./palette { color_of }
import ./stage { Stage }

const glow_radius: F32 = 24
const ring_gap: F32 = 2.7

// `smear` points toward the flowers, and `strength` runs from 0 to 1. The first color is the bead's
// own, and the next `ring_count` are its rings'.
data Bead {
  at: Vec2,
  smear: Vec2,
  colors: [Rgb; colony_count],
  ring_count: F32,
  strength: F32,
  rank: F32,
}

pub fn draw(edit pass: RenderPass, scent: Scent, stage: Stage) {
  pass.draw_quads(
    gpu.Buffer.of(scent.survey().map(bead_of)),
    :premultiplied,
    bead => Quad.square(bead.at, glow_radius),
    (pixel, bead) => bead.color_at(pixel.position_2d() - bead.at, stage),
  )
}

fn bead_of(mark: Mark) -> Bead {
  var colors = [black; colony_count]
  for k, colony in mark.chain.reversed() { colors[k] = color_of(colony) }
  Bead {
    at: mark.at.place(),
    smear: (mark.onward.place() - mark.at.place()).normalize_or_zero(),
    colors,
    ring_count: F32(mark.chain.size - 1),
    strength: F32(mark.strength) / F32(most_strength),
    rank: F32(mark.rank),
  }
}

fn Bead.color_at(self, offset: Vec2, stage: Stage) -> Rgba {
  // A pulse runs along each trail toward the flowers, to show which way it leads.
  pulse = (1 - fract(@rank / 9 + stage.time * 0.55)).powi(5)
  distance = offset.length()
  radius = 1.4 + sqrt(@strength) * 2.8 + pulse * 0.5
  glow = exp(-distance / 7) * smoothstep(glow_radius, 8, distance)
    * (0.15 + @strength * 0.4 + pulse * 0.6)
  var color = (@colors[0] * glow).with_alpha(0)

  for k in 1..colony_count {
    ring = stage.inside(abs(distance - radius - F32(k) * ring_gap) - 0.55)
    if F32(k) <= @ring_count { color = color.mix(@colors[k].opaque(), ring * 0.85) }
  }

  droplets = min(
    (offset - @smear * 13).length() - radius * 0.38,
    (offset - @smear * 19).length() - radius * 0.25,
  )
  drop = @colors[0].mix(white, smoothstep(radius * 0.6, 0, distance) * (0.05 + pulse * 0.3))
  color.mix(drop.opaque(), stage.inside(min(distance - radius, droplets)))
    * saturate(@strength * 12)
}
