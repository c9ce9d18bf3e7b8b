// Draws each nest's doorstep as a faint wash of its colony's color, with a dashed edge.
import gpu
import graphics { RenderPass }
import shading { Quad, Rgb, Rgba, Vec2, abs, cos, smoothstep }
import ../forest/nest { Nest, doorstep_radius }
import ./palette { color_of }
import ./stage { Stage }

const radius = F32(doorstep_radius)
const dash_count: F32 = 72

data Doorstep { at: Vec2, color: Rgb }

pub fn draw(edit pass: RenderPass, nests: [Nest], stage: Stage) {
  pass.draw_quads(
    gpu.Buffer.of(nests.map(nest => Doorstep { at: nest.at, color: color_of(nest.colony) })),
    :alpha,
    doorstep => Quad.square(doorstep.at, radius + 8),
    (pixel, doorstep) => doorstep.color_at(pixel.position_2d() - doorstep.at, stage),
  )
}

fn Doorstep.color_at(self, offset: Vec2, stage: Stage) -> Rgba {
  outside = offset.length() - radius
  dashes = smoothstep(-0.5, -0.1, cos(offset.y.atan2(offset.x) * dash_count))
  edge = stage.inside(abs(outside) - max(0.8, stage.pixel * 0.6)) * dashes
  wash = stage.inside(outside) * smoothstep(-70, 0, outside)
  @color.with_alpha(edge * 0.2 + wash * 0.018)
}
