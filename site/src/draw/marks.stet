// Draws the scent marks as glowing beads, which shrink as they fade.
import gpu
import graphics { RenderPass }
import shading { Quad, Rgb, Rgba, Vec2, exp, fract, saturate, smoothstep, sqrt, white }
import ../rules/scent { Mark, Scent, most_strength }
import ./palette { color_of }
import ./stage { Stage }

const glow_radius: F32 = 20

// `strength` runs from 0 to 1.
data Bead { at: Vec2, color: Rgb, strength: F32, rank: F32 }

pub fn draw(edit pass: RenderPass, scent: Scent, stage: Stage) {
  pass.draw_quads(
    gpu.Buffer.of(scent.survey().map(bead_of)),
    :premultiplied,
    bead => Quad.square(bead.at, glow_radius),
    (pixel, bead) => bead.color_at(pixel.position_2d() - bead.at, stage),
  )
}

fn bead_of(mark: Mark) -> Bead {
  Bead {
    at: mark.at.place(),
    color: color_of(mark.colony),
    strength: F32(mark.strength) / F32(most_strength),
    rank: F32(mark.rank),
  }
}

fn Bead.color_at(self, offset: Vec2, stage: Stage) -> Rgba {
  // A pulse runs along each trail toward the flowers, to show which way it leads.
  pulse = (1 - fract(@rank / 9 + stage.time * 0.55)).powi(5)
  distance = offset.length()
  radius = 1.2 + sqrt(@strength) * 3.2 + pulse * 0.7
  glow = exp(-distance / 6) * smoothstep(glow_radius, 8, distance)
    * (0.2 + @strength * 0.5 + pulse * 0.6)
  drop = @color.mix(white, smoothstep(radius * 0.6, 0, distance) * (0.1 + pulse * 0.35))
  light = (@color * glow).with_alpha(0)
  light.mix(drop.opaque(), stage.inside(distance - radius)) * saturate(@strength * 12)
}
