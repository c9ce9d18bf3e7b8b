// Picks out the spy that's being watched. The dashed circle is as far as she can feel for a mark.
import graphics { RenderPass }
import shading { Vec2, abs, black, cos, smoothstep, white }
import ../rules/scent { reach }
import ../rules/spot { grains_per_pace }
import ./stage { Stage }

const radius = F32(reach) / F32(grains_per_pace)

pub fn draw(edit pass: RenderPass, spy: Vec2, stage: Stage) {
  pass.fill_with_alpha(:premultiplied, pixel => {
    offset = pixel.position_2d() - spy
    dashes = smoothstep(-0.3, 0.1, cos(offset.y.atan2(offset.x) * 12 - stage.time * 4))
    off_circle = abs(offset.length() - radius)
    shade = max(smoothstep(50, 260, offset.length()), stage.inside(off_circle - 1.1)) * 0.55
    black.with_alpha(shade).mix(white.opaque(), stage.inside(off_circle - 0.5) * dashes)
  })
}
